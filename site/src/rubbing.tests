// The Rub out tool, as a visitor uses it.
import test_tabs { BrowserTab, wait }
import ./visitor {
  canvas, caption, chosen_tool, drag_along, draw_hut, draw_roof, has_sunk_line, horizon,
  is_white_ice, open_page, press_along, reopen,
}

with test_tabs

fn draw_post(tab: BrowserTab) { drag_along(tab, [(1000.0, horizon), (1000.0, 400.0)]) }

// The post's middle has a groove, so this looks just beside that.
fn has_post(tab: BrowserTab, y: F64) -> Bool { is_white_ice(tab, 1003.0, y) }

test "one quick sweep takes a post and nothing else, and a tap on bare ice is no step" {
  tab = open_page()
  draw_hut(tab)
  draw_roof(tab)
  draw_post(tab)
  expect has_post(tab, 470.0)
  tab.click("Rub out")
  drag_along(tab, [(1000.0, 380.0), (1000.0, 560.0)])
  drag_along(tab, [(640.0, 490.0)])
  expect [410.0, 470.0, 530.0].all(y => not has_post(tab, y))
  expect [(640.0, 490.0), (640.0, 320.0), (830.0, 530.0)].all(((x, y)) => is_white_ice(tab, x, y))
  tab.click("Undo")
  wait(400ms)
  expect has_post(tab, 470.0)
}

test "a tap cuts the hut's top in two, and each half stands alone" {
  tab = open_page()
  draw_hut(tab)
  tab.click("Rub out")
  drag_along(tab, [(640.0, 430.0)])
  for _ in 0..2 {
    expect [500.0, 617.0, 663.0, 780.0].all(x => is_white_ice(tab, x, 490.0))
    expect [628.0, 640.0, 652.0].all(x => not is_white_ice(tab, x, 490.0))
    reopen(tab)
  }
}

test "what's rubbed out under the sea doesn't come back when the drawing is lifted" {
  tab = open_page()
  draw_hut(tab)
  draw_post(tab)
  tab.click("Move")
  drag_along(tab, [(200.0, 300.0), (200.0, 460.0)])
  expect has_sunk_line(tab, 1000.0, 620.0)
  tab.click("Rub out")
  drag_along(tab, [(1000.0, 540.0), (1000.0, 760.0)])
  expect not has_sunk_line(tab, 1000.0, 620.0) and has_sunk_line(tab, 840.0, 620.0)
  tab.click("Move")
  drag_along(tab, [(200.0, 460.0), (200.0, 300.0)])
  expect is_white_ice(tab, 640.0, 490.0) and not has_post(tab, 470.0)
}

test "half a sweep shows but isn't kept, and one that the browser takes back is dropped" {
  tab = open_page()
  draw_post(tab)
  reopen(tab)
  tab.press("r")
  tab.finger_down(canvas(), 1000.0, 380.0)
  tab.finger_move(canvas(), 1000.0, 460.0)
  wait(400ms)
  expect not has_post(tab, 420.0) and has_post(tab, 520.0) and has_post(open_page(), 420.0)
  tab.cancel_touch()
  wait(400ms)
  expect has_post(tab, 420.0) and tab.is_disabled("Undo")
}

test "the keys can rub out, and a sweep of many moves is one step" {
  tab = open_page()
  draw_post(tab)
  tab.press("r")
  tab.focus(canvas())
  tab.key_down("space")
  for _ in 0..9 { tab.press("down") }
  tab.key_up("space")
  expect caption(tab).ends_with("Choose the Pen first.") and tab.is_disabled("Find the rest")
  tab.click("Undo")
  wait(400ms)
  expect has_post(tab, 410.0) and has_post(tab, 530.0)
}

test "a sweep that leaves the canvas doesn't run along its edge" {
  tab = open_page()
  drag_along(tab, [(1270.0, horizon), (1270.0, 400.0)])
  tab.click("Move")
  drag_along(tab, [(200.0, 300.0), (200.0, 480.0)])
  tab.click("Rub out")
  drag_along(tab, [(900.0, 600.0), (900.0, 790.0), (1275.0, 790.0)])

  // The sweep took nothing, so this undoes the drag.
  tab.click("Undo")
  wait(400ms)
  expect is_white_ice(tab, 1273.0, 470.0)
}

test "choosing another tool in the middle of a sweep keeps what it has done" {
  tab = open_page()
  draw_post(tab)
  tab.click("Rub out")
  press_along(tab, [(1000.0, 380.0), (1000.0, 460.0)])
  tab.press("i")
  tab.point_at(canvas(), 1000.0, 540.0)
  tab.pointer_up()
  wait(400ms)
  expect chosen_tool(tab) == "Pen" and not has_post(tab, 420.0) and has_post(tab, 520.0)
}
