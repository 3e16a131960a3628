<!doctype html>
<html lang="en">
<head>
  <meta charset="utf-8">
  <meta name="viewport" content="width=device-width, initial-scale=1">
  <title>The Rest of the Iceberg</title>
  <meta name="description" content="Draw the tip of an iceberg, and see what would have to be under the water to hold it up.">
  <meta name="theme-color" content="#171d4d">
  <link rel="icon" href="/icon.svg">
  %SCRIPTS%
  %STYLES%
</head>
<body></body>
</html>
