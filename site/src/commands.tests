import test_tabs { BrowserTab, wait }
import ./visitor {
  canvas, draw_hut, draw_roof, is_white_ice, messages, open_afloat, open_page, stages,
}

with test_tabs

fn has_forces_on(tab: BrowserTab) -> Bool {
  tab.attribute("Show the forces", "aria-pressed") == "true"
}

test "holding W turns the forces on, and they stay on" {
  set_time_limit(3m)
  tab = open_afloat("Castle")
  tab.key_down("w")
  for _ in 0..5 {
    tab.key_repeat("w")
    expect has_forces_on(tab)
  }

  tab.key_up("w")
  tab.press("w")
  expect not has_forces_on(tab)
}

test "holding S saves one stage, and says so once" {
  set_time_limit(3m)
  tab = open_afloat("Castle")
  tab.key_down("s")
  for _ in 0..12 {
    wait(50ms)
    tab.key_repeat("s")
  }

  tab.key_up("s")
  expect stages(tab) == ["Stage 1 100% left"] and messages(tab) == ["Saved as stage 1."]
}

test "the keys for Undo and Redo repeat while they're held, and so do the arrows" {
  tab = open_page()
  draw_hut(tab)
  draw_roof(tab)
  tab.key_down("ctrl")
  hold(tab, "z", repeats: 1)
  expect tab.is_disabled("Undo") and tab.is_disabled("Find the rest")
  tab.key_down("shift")
  hold(tab, "z", repeats: 1)
  expect tab.is_disabled("Redo") and is_white_ice(tab, 640.0, 380.0)
  tab.key_up("shift")
  tab.key_up("ctrl")

  // Ten steps make a level line from 200 to 360.
  tab.point_at(canvas(), 200.0, 300.0)
  tab.focus(canvas())
  tab.key_down("space")
  hold(tab, "right", repeats: 9)
  tab.key_up("space")
  wait(400ms)
  expect is_white_ice(tab, 355.0, 450.0) and not is_white_ice(tab, 375.0, 450.0)
}

fn hold(tab: BrowserTab, key: Str, repeats: Int = 0) {
  tab.key_down(key)
  for _ in 0..repeats {
    wait(200ms)
    tab.key_repeat(key)
  }

  tab.key_up(key)
  wait(400ms)
}
