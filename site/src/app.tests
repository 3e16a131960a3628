import test_tabs { css, open_tab, wait }

test "the page opens on a dusk sky over a dark sea" with test_tabs {
  tab = open_tab("/")
  wait(100ms)
  expect tab.texts(css("h1")) == ["The Rest of the Iceberg"]
  (glow, deep) =
    (tab.color_at(css("canvas"), 640.0, 590.0), tab.color_at(css("canvas"), 640.0, 790.0))
  expect glow.r > 220 and deep.r < 30 and deep.b > deep.g
}
