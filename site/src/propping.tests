// What holds a drawing up, as a visitor sees it.
import test_tabs { BrowserTab, wait }
import ./visitor { caption, drag_along, find_the_rest, is_white_ice, open_page }

with test_tabs

fn undo(tab: BrowserTab) {
  tab.click("Undo")
  wait(400ms)
}

test "a plain slope loses its fill to grass at its foot, and Undo brings that back" {
  tab = open_page()
  drag_along(tab, [(440.0, 550.0), (840.0, 300.0)])
  expect is_white_ice(tab, 760.0, 480.0)
  drag_along(tab, [(430.0, 550.0), (415.0, 505.0)])
  expect not is_white_ice(tab, 760.0, 480.0)
  undo(tab)
  expect is_white_ice(tab, 760.0, 480.0)
}

test "a hill loses its fill to a flagpole, or to a nick in its peak" {
  tab = open_page()
  drag_along(tab, [(440.0, 550.0), (640.0, 250.0), (840.0, 480.0)])
  drag_along(tab, [(560.0, 560.0), (560.0, 300.0)])
  expect is_white_ice(tab, 520.0, 520.0) and not is_white_ice(tab, 640.0, 450.0)
  undo(tab)
  expect is_white_ice(tab, 640.0, 450.0)
  tab.click("Rub out")
  drag_along(tab, [(640.0, 232.0)])
  expect not is_white_ice(tab, 640.0, 450.0)
}

test "a hill that's half over an eave fills the sky under that eave, and not under the other" {
  tab = open_page()
  drag_along(tab, [(540.0, 560.0), (540.0, 400.0), (740.0, 400.0), (740.0, 560.0)])
  drag_along(tab, [(480.0, 400.0), (640.0, 280.0), (800.0, 400.0), (480.0, 400.0)])
  expect not is_white_ice(tab, 770.0, 480.0)
  drag_along(tab, [(760.0, 280.0), (860.0, 180.0), (960.0, 280.0)])
  expect is_white_ice(tab, 770.0, 480.0) and is_white_ice(tab, 900.0, 480.0)
  expect not is_white_ice(tab, 510.0, 480.0)
}

test "a prop goes when a later stroke holds its stroke up, and undo brings it back" {
  tab = open_page()
  drag_along(tab, [(540.0, 330.0), (740.0, 330.0)])
  expect is_white_ice(tab, 570.0, 420.0)
  drag_along(tab, [(640.0, 560.0), (640.0, 250.0)])
  expect not is_white_ice(tab, 570.0, 420.0)
  undo(tab)
  expect is_white_ice(tab, 570.0, 420.0)
  tab.click("Redo")
  wait(400ms)
  expect not is_white_ice(tab, 570.0, 420.0)
}

test "a hill with grass at its foot is filled, and floats as it was drawn" {
  set_time_limit(3m)
  tab = open_page()
  drag_along(tab, [(440.0, 550.0), (640.0, 250.0), (840.0, 480.0)])
  drag_along(tab, [(430.0, 550.0), (415.0, 505.0)])
  expect is_white_ice(tab, 640.0, 450.0) and is_white_ice(tab, 800.0, 520.0)
  find_the_rest(tab)
  expect caption(tab).starts_with("It floats, just as you drew it")
}
