// The Move tool, as a visitor uses it.
import test_tabs { BrowserTab, wait }
import ./visitor {
  canvas, caption, chosen_tool, drag_along, draw_hut, draw_roof, find_the_rest, has_sunk_line,
  horizon, is_blue_ice, is_white_ice, open_page, press_along, reopen,
}

with test_tabs

fn move_by(tab: BrowserTab, across: F64, down: F64) {
  tab.click("Move")
  drag_along(tab, [(200.0, 300.0), (200.0 + across, 300.0 + down)])
}

// Whether the hut's top left corner is here, to within a few pixels.
fn has_corner_at(tab: BrowserTab, x: F64, y: F64) -> Bool {
  is_white_ice(tab, x + 8.0, y + 8.0)
    and not is_white_ice(tab, x - 8.0, y + 8.0)
    and not is_white_ice(tab, x + 8.0, y - 8.0)
}

test "a box that's moved down into the sea floats with part of it under water" {
  set_time_limit(3m)
  tab = open_page()
  drag_along(tab, [(520.0, 490.0), (520.0, 340.0), (760.0, 340.0), (760.0, 490.0), (520.0, 490.0)])
  expect not is_white_ice(tab, 640.0, 520.0)
  move_by(tab, 0.0, 70.0)
  expect is_white_ice(tab, 640.0, 420.0) and is_white_ice(tab, 640.0, 520.0)
  expect not is_white_ice(tab, 640.0, 380.0)
  find_the_rest(tab)
  expect caption(tab).starts_with("It floats with part of your drawing under water")
}

test "what's sunk outlasts a reload, and comes back when it's lifted" {
  tab = open_page()
  draw_hut(tab)
  draw_roof(tab)
  move_by(tab, 0.0, 150.0)
  expect is_white_ice(tab, 640.0, 500.0)
  expect not is_white_ice(tab, 640.0, 420.0) and not is_white_ice(tab, 450.0, 530.0)
  reopen(tab)
  expect chosen_tool(tab) == "Pen"
  move_by(tab, 0.0, -150.0)
  expect [(640.0, 500.0), (640.0, 380.0), (450.0, 530.0)].all(((x, y)) => is_white_ice(tab, x, y))
}

// Whether there's ice at each of these two places, just above the sea.
fn fill_at(tab: BrowserTab, left: F64, right: F64) -> (Bool, Bool) {
  (is_white_ice(tab, left, 500.0), is_white_ice(tab, right, 500.0))
}

test "a hill of two slopes keeps its fill under the same one, wherever it's dragged" {
  tab = open_page()
  drag_along(tab, [(760.0, 450.0), (640.0, 300.0)])
  drag_along(tab, [(640.0, 300.0), (520.0, 450.0)])
  fill = fill_at(tab, 580.0, 700.0)
  expect fill.0 != fill.1
  var moved = 0.0
  for (across, down) in [(-100.0, 0.0), (37.0, 0.0), (63.0, 0.0), (100.0, 0.0), (0.0, -30.0)] {
    move_by(tab, across, down)
    moved += across
    expect fill_at(tab, 580.0 + moved, 700.0 + moved) == fill
  }
}

test "a hill that was lifted out of the sea keeps its fill through a drag and a reload" {
  tab = open_page()
  drag_along(tab, [(560.0, 560.0), (620.0, 300.0)])
  drag_along(tab, [(620.0, 300.0), (860.0, 560.0)])
  move_by(tab, 0.0, -80.0)
  fill = fill_at(tab, 600.0, 740.0)
  move_by(tab, 100.0, 0.0)
  expect fill.0 != fill.1 and fill_at(tab, 700.0, 840.0) == fill
  reopen(tab)
  expect fill_at(tab, 700.0, 840.0) == fill
}

test "a drawing that's all sunk shows faintly, and has to be lifted" {
  tab = open_page()
  draw_hut(tab)
  expect not has_sunk_line(tab, 440.0, 620.0)
  move_by(tab, 0.0, 150.0)
  expect has_sunk_line(tab, 440.0, 620.0) and has_sunk_line(tab, 840.0, 620.0)
  expect not is_white_ice(tab, 640.0, 500.0) and not is_blue_ice(tab, 500.0, 620.0)
  expect tab.is_disabled("Find the rest") and tab.is_enabled("New drawing")
  expect caption(tab) == "Your drawing is all under the water. Use Move to lift it."
  tab.click("Undo")
  wait(400ms)
  expect has_corner_at(tab, 440.0, 430.0) and not has_sunk_line(tab, 440.0, 620.0)
}

test "a drawing that's sunk and lifted again floats just as it was drawn" {
  set_time_limit(3m)
  tab = open_page()
  draw_hut(tab)
  for down in [290.0, -113.0, -177.0] { move_by(tab, 0.0, down) }
  wait(2s)
  expect has_corner_at(tab, 440.0, 430.0)
  find_the_rest(tab)
  expect caption(tab).starts_with("It floats, just as you drew it!")
}

test "the drawing follows a drag even off the canvas, and the camera keeps still till it ends" {
  tab = open_page()
  draw_hut(tab)
  tab.click("Move")
  press_along(tab, [(100.0, 700.0), (700.0, 760.0)])
  wait(2s)
  expect has_corner_at(tab, 1040.0, 490.0) and has_sunk_line(tab, 1040.0, 590.0)
  expect not is_white_ice(tab, 640.0, 500.0) and has_corner_at(open_page(), 440.0, 430.0)
  tab.pointer_up()
  wait(2s)
  expect not is_white_ice(tab, 1270.0, 520.0) and is_white_ice(tab, 640.0, 400.0)
}

test "a drag that changes nothing, or that the browser takes back, is no step" {
  tab = open_page()
  move_by(tab, 50.0, 50.0)
  expect tab.is_disabled("Undo") and caption(tab).ends_with("Choose the Pen first.")
  tab.click("Pen")
  draw_hut(tab)
  reopen(tab)
  move_by(tab, 0.0, 0.0)
  drag_along(tab, [(200.0, 300.0), (333.0, 411.0), (200.0, 300.0)])
  tab.finger_down(canvas(), 200.0, 300.0)
  tab.finger_move(canvas(), 300.0, 200.0)
  tab.cancel_touch()
  wait(400ms)
  expect tab.is_disabled("Undo") and has_corner_at(tab, 440.0, 430.0)
}

test "a finger or the keys can move the drawing, and a second finger can't meddle" {
  tab = open_page()
  draw_hut(tab)
  tab.press("v")
  tab.finger_down(canvas(), 200.0, 300.0)
  tab.finger_down(canvas(), 900.0, 300.0, finger: 2)
  tab.finger_move(canvas(), 100.0, 320.0)
  tab.finger_move(canvas(), 1000.0, 100.0, finger: 2)
  tab.finger_up(finger: 2)
  tab.finger_up()
  wait(400ms)
  expect has_corner_at(tab, 340.0, 450.0)

  tab.focus(canvas())
  tab.key_down("space")
  for key in ["right", "right", "down"] { tab.press(key) }
  tab.key_up("space")
  wait(400ms)
  expect has_corner_at(tab, 372.0, 466.0)
  tab.click("Undo")
  wait(400ms)
  expect has_corner_at(tab, 340.0, 450.0)
}

test "a command in the middle of a drag keeps it, and New drawing chooses the pen" {
  tab = open_page()
  draw_hut(tab)
  tab.click("Move")
  press_along(tab, [(200.0, 300.0), (300.0, 330.0)])
  expect chosen_tool(tab) == "Move"
  tab.press("n")
  tab.pointer_up()
  expect chosen_tool(tab) == "Pen"
  tab.click("Undo")
  wait(400ms)
  expect has_corner_at(tab, 540.0, 460.0)
}

test "the pen still ignores what it draws under the water, beside lines that are sunk" {
  tab = open_page()
  draw_hut(tab)
  move_by(tab, 0.0, 60.0)
  tab.click("Pen")
  drag_along(tab, [(300.0, 400.0), (300.0, horizon + 60.0)])
  expect is_white_ice(tab, 303.0, 450.0) and not has_sunk_line(tab, 300.0, 590.0)
  expect has_sunk_line(tab, 440.0, 590.0)
}
