// Lower it, as a visitor uses it.
import test_tabs { BrowserTab, becomes_true, css, wait }
import ./visitor {
  caption, drag_along, find_the_rest, gauge, has_sunk_line, horizon, is_white_ice, open_afloat,
  open_page, reading, reopen,
}

with test_tabs

fn is_lowered(tab: BrowserTab) -> Bool {
  caption(tab).starts_with("It floats with part of your drawing under water")
}

fn is_rejected(tab: BrowserTab) -> Bool {
  caption(tab).starts_with("No shape we tried") and tab.is_visible("Lower it")
}

test "the flamingo is lowered until it floats, and its stage keeps the whole leg" {
  set_time_limit(3m)
  tab = open_afloat("Flamingo")
  expect not caption(tab).contains("Lower it")
  expect becomes_true(8s, () => caption(tab).contains("Lower it"))
  tab.click("Lower it")
  expect becomes_true(4s, () => is_lowered(tab)) and not tab.is_visible("Lower it")
  wait(3s)
  expect gauge(tab, "Tilt") == "0°" and gauge(tab, "Above water") == "10%"
  tab.click("Save stage")
  tab.click("Undo")
  expect is_rejected(tab) and reading(tab, "Tilt") > 45

  tab.click("New drawing")
  reopen(tab)
  tab.click("Open stage 1")
  expect is_lowered(tab)
  tab.click("Change the drawing")
  wait(3s)

  // It went down by three tenths of its height, which is 119 pixels. Its leg is at 629.
  expect is_white_ice(tab, 640.0, 430.0) and has_sunk_line(tab, 629.0, 660.0)
  tab.click("Move")
  drag_along(tab, [(200.0, 419.0), (200.0, 300.0)])
  expect [380.0, 460.0, 540.0].all(y => is_white_ice(tab, 626.0, y))
  expect is_white_ice(tab, 640.0, 311.0) and not has_sunk_line(tab, 629.0, 560.0)
}

test "the castle never offers Lower it, and nor does a rejected berg that has melted" {
  set_time_limit(3m)
  tab = open_afloat("Castle")
  tab.press("l")
  expect not tab.is_visible("Lower it") and caption(tab).starts_with("It floats, just as")
  tab.click("Change the drawing")
  tab.click("Flamingo")
  find_the_rest(tab)
  expect is_rejected(tab)
  tab.click("Melt")
  drag_along(tab, [(640.0, 200.0), (640.0, 700.0)])
  expect reading(tab, "Ice left") < 100 and not tab.is_visible("Lower it")
}

fn open_slab_on_post() -> BrowserTab {
  tab = open_page()
  drag_along(tab, [(640.0, horizon), (640.0, 190.0)])
  drag_along(tab, [(440.0, 190.0), (440.0, 130.0), (840.0, 130.0), (840.0, 190.0), (440.0, 190.0)])
  find_the_rest(tab)
  tab
}

test "if no depth will do, the page says so, and nothing changes" {
  set_time_limit(3m)
  tab = open_slab_on_post()
  tab.click("Lower it")
  expect caption(tab).contains("no depth would do") and is_rejected(tab)
  expect becomes_true(8s, () => reading(tab, "Tilt") > 45) and is_rejected(tab)
  tab.click("Change the drawing")
  wait(3s)
  expect is_white_ice(tab, 500.0, 140.0) and is_white_ice(tab, 500.0, 180.0)
  expect not is_white_ice(tab, 500.0, 120.0) and not is_white_ice(tab, 500.0, 200.0)

  // It wasn't a step, so the second of these takes back the search.
  for _ in 0..2 { tab.click("Undo") }
  expect caption(tab).starts_with("Add more lines")
}

test "the page still says that no depth would do after a turn, but not after an Undo" {
  set_time_limit(3m)
  tab = open_slab_on_post()
  tab.click("Lower it")
  expect becomes_true(8s, () => tab.is_enabled("Stand it up"))
  tab.click("Stand it up")
  wait(2s)
  expect caption(tab).contains("no depth would do")
  tab.click("Undo")
  expect is_rejected(tab) and not caption(tab).contains("no depth would do")
}

// The top of the highest ice near the middle of the canvas.
fn top_of_ice(tab: BrowserTab) -> Int {
  List
      .filled_by(40, i => 100.0 + F64(i) * 6.0)
      .find_where(y => [650.0, 665.0, 680.0].any(x => is_white_ice(tab, x, y)))
    else 40
}

test "the drawing is seen to go down, and is only kept once its berg is launched" {
  set_time_limit(3m)
  tab = open_afloat("Flamingo")
  reopen(tab)
  tab.press("l")
  wait(400ms)
  expect caption(tab).starts_with("Lowering") and not tab.is_visible(css(".gauges"))
  start = top_of_ice(tab)
  wait(800ms)
  expect start + 5 < top_of_ice(tab) < 40 and is_rejected(open_page())
  expect becomes_true(4s, () => is_lowered(tab))
  reopen(tab)
  expect is_lowered(tab)
}

test "a lowering can be undone on the way down, and redone" {
  set_time_limit(3m)
  tab = open_afloat("Flamingo")
  tab.tap("Lower it")
  wait(600ms)
  tab.click("Undo")
  wait(3s)
  expect is_rejected(tab) and is_rejected(open_page())
  tab.click("Redo")
  expect becomes_true(4s, () => is_lowered(tab)) and is_lowered(open_page())
}
