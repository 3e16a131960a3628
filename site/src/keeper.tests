import test_tabs { BrowserTab, wait }
import ./visitor {
  caption, drag_along, draw_hut, draw_roof, gauge, has_stripe, is_white_ice, open_afloat, open_page,
  reading, stages,
}

with test_tabs

fn reopen(tab: BrowserTab) {
  tab.reload()
  wait(600ms)
}

fn is_empty(tab: BrowserTab) -> Bool {
  caption(tab).starts_with("Draw anything") and tab.is_disabled("New drawing")
}

test "a drawing outlasts a reload, with nothing to undo and nothing on the shelf" {
  tab = open_page()
  draw_hut(tab)
  draw_roof(tab)
  reopen(tab)
  expect is_white_ice(tab, 640.0, 500.0) and is_white_ice(tab, 640.0, 380.0)
  expect tab.is_enabled("Find the rest") and tab.is_disabled("Undo") and stages(tab).is_empty()
}

test "so do Undo and New drawing" {
  tab = open_page()
  draw_hut(tab)
  draw_roof(tab)
  tab.click("Undo")
  reopen(tab)
  expect is_white_ice(tab, 640.0, 500.0) and not is_white_ice(tab, 640.0, 380.0)
  tab.click("New drawing")
  reopen(tab)
  expect is_empty(tab) and not is_white_ice(tab, 640.0, 500.0)
}

test "a melted berg outlasts a reload" {
  set_time_limit(3m)
  tab = open_afloat("Castle")
  tab.click("Melt")
  drag_along(tab, [(540.0, 480.0), (740.0, 480.0)])
  left = gauge(tab, "Ice left")
  reopen(tab)
  expect caption(tab).starts_with("Give it a push") and gauge(tab, "Ice left") == left
}
