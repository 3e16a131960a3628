@import "stet/look";

@palette { color: #4cc9e8 }

:root {
  --font-sans: ui-rounded, "SF Pro Rounded", "Nunito", "Segoe UI", system-ui, sans-serif;
  --font-heading: "Iowan Old Style", "Palatino Linotype", Palatino, Georgia, "Liberation Serif", serif;
  --radius: 14px;

  /* This is the color at the bottom of the canvas, so the sea seems to go on behind the buttons. */
  --deep: #071a36;
  --frost: #eaf7ff;
}

body {
  background: var(--deep);
}

.app {
  display: grid;
  grid-template: "seascape" minmax(260px, 1fr) / minmax(0, 1fr);
  height: 100dvh;
  color: var(--frost);
}

.seascape {
  grid-area: seascape;
  position: relative;

  > canvas {
    position: absolute;
    width: 100%;
    height: 100%;
  }

  > header {
    position: absolute;
    inset: 16px 24px auto;
    pointer-events: none;
    user-select: none;
    text-shadow: 0 1px 8px #171d4d;
  }

  h1 {
    margin: 0;
    font-size: clamp(1.3rem, 3.2vw, 2rem);
    font-style: italic;
    font-weight: 500;
  }
}
