import test_tabs { css, wait }
import ./visitor {
  caption, drag_along, draw_hut, find_the_rest, gauge, is_blue_ice, is_white_ice, open_afloat,
  open_page, reading,
}

with test_tabs

test "a drawn hut gets an underside, and floats upright with a tenth showing" {
  set_time_limit(3m)
  tab = open_page()
  expect tab.is_disabled("Find the rest")
  draw_hut(tab)
  tab.click("Find the rest")
  wait(400ms)
  expect caption(tab).starts_with("Trying shapes") and not is_blue_ice(tab, 640.0, 580.0)
  wait(6s)
  expect caption(tab).starts_with("It floats") and is_blue_ice(tab, 640.0, 400.0)
  expect gauge(tab, "Above water") == "10%" and gauge(tab, "Tilt") == "0°"
}

test "the flamingo is said to tip over, and does" {
  set_time_limit(3m)
  tab = open_afloat("Flamingo")
  expect caption(tab).starts_with("No shape we tried would keep that steady")
  wait(5s)
  expect reading(tab, "Tilt") > 75 and caption(tab).contains("so over it went")
}

test "the drawing is as it was after a float, and can be added to" {
  set_time_limit(3m)
  tab = open_page()
  draw_hut(tab)
  find_the_rest(tab)
  tab.click("Try another underside")
  expect caption(tab).starts_with("Trying shapes")
  tab.click("Change the drawing")
  wait(3s)
  expect is_white_ice(tab, 450.0, 440.0) and not is_white_ice(tab, 430.0, 440.0)
  drag_along(tab, [(560.0, 430.0), (640.0, 250.0), (720.0, 430.0)])
  expect is_white_ice(tab, 640.0, 350.0)
}

test "undoing a search stops it, and drawing during one does nothing" {
  set_time_limit(3m)
  tab = open_page()
  tab.click("Castle")
  tab.click("Find the rest")
  drag_along(tab, [(100.0, 200.0), (200.0, 120.0), (300.0, 200.0)])
  expect caption(tab).starts_with("Trying shapes")
  tab.click("Undo")
  wait(7s)
  expect caption(tab).starts_with("Add more lines") and not tab.is_visible(css(".gauges"))
}

test "the berg is fitted to the drawing that Undo and Redo have left on the screen" {
  set_time_limit(3m)
  tab = open_page()
  tab.click("Castle")
  tab.click("Flamingo")
  tab.click("Undo")
  find_the_rest(tab)
  expect caption(tab).starts_with("It floats")

  tab.click("Change the drawing")
  tab.click("Flamingo")
  tab.click("Find the rest")
  wait(1s)
  for command in ["Undo", "Undo", "Redo", "Redo"] { tab.click(command) }
  wait(7s)
  expect caption(tab).starts_with("No shape we tried")
}

test "Undo goes back exactly 100 steps" {
  set_time_limit(3m)
  tab = open_page()
  draw_hut(tab)
  for i in 0..100 {
    tab.click(if i % 2 == 0 { "Castle" } else { "Whale" })
  }

  for _ in 0..100 {
    expect tab.is_enabled("Undo")
    tab.click("Undo")
  }

  wait(400ms)
  expect tab.is_disabled("Undo") and is_white_ice(tab, 450.0, 440.0)
}
