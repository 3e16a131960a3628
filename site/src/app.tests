import test_tabs { BrowserTab, TestColor, css, wait }
import ./visitor {
  canvas, caption, drag_along, draw_hut, find_the_rest, horizon, is_white_ice, open_page,
  press_along,
}

with test_tabs

test "the page opens on a dusk sky over a dark sea, and says what to do" {
  tab = open_page()
  expect tab.texts(css("h1")) == ["The Rest of the Iceberg"]
  expect caption(tab).starts_with("Draw anything above the water.")
  expect tab.color_at(canvas(), 640.0, horizon - 5.0).r > 220
  expect tab.color_at(canvas(), 640.0, horizon + 5.0).r < 60
  expect tab.is_disabled("Undo") and tab.is_disabled("New drawing")
}

test "an outline turns to ice just where it was drawn" {
  tab = open_page()
  draw_hut(tab)
  expect is_white_ice(tab, 450.0, 440.0) and is_white_ice(tab, 830.0, 535.0)
  expect not is_white_ice(tab, 430.0, 440.0) and not is_white_ice(tab, 640.0, 420.0)
}

test "a stroke under the water, or a dot in the sky, is explained and makes nothing" {
  tab = open_page()
  drag_along(tab, [(400.0, 600.0), (700.0, 650.0)])
  expect caption(tab) == "The sea keeps that part secret. Draw above the water."
  drag_along(tab, [(400.0, 300.0)])
  expect caption(tab) == "That's too small to be ice. Try a longer line."
  expect tab.is_disabled("Undo")
  draw_hut(tab)
  expect caption(tab).starts_with("Add more lines")
}

test "strokes and a new drawing can be undone and redone" {
  tab = open_page()
  draw_hut(tab)
  drag_along(tab, [(560.0, 430.0), (640.0, 250.0), (720.0, 430.0)])
  tab.click("New drawing")
  wait(400ms)
  expect not is_white_ice(tab, 460.0, 500.0)
  tab.click("Undo")
  wait(400ms)
  expect is_white_ice(tab, 640.0, 350.0)
  tab.press("ctrl+z")
  wait(400ms)
  expect not is_white_ice(tab, 640.0, 350.0) and is_white_ice(tab, 460.0, 500.0)
  tab.click("Redo")
  wait(400ms)
  expect is_white_ice(tab, 640.0, 350.0)
}

test "a second finger doesn't join the stroke, and an interrupted one is dropped" {
  tab = open_page()
  tab.finger_down(canvas(), 300.0, horizon)
  tab.finger_move(canvas(), 400.0, 350.0)
  tab.finger_down(canvas(), 900.0, 300.0, finger: 2)
  tab.finger_move(canvas(), 1000.0, 400.0, finger: 2)
  tab.finger_up(finger: 2)
  tab.finger_move(canvas(), 500.0, horizon)
  tab.finger_up()
  tab.finger_down(canvas(), 700.0, 400.0)
  tab.finger_move(canvas(), 1000.0, 400.0)
  tab.cancel_touch()
  wait(400ms)
  expect is_white_ice(tab, 400.0, 480.0) and not is_white_ice(tab, 850.0, 480.0)
}

test "a shortcut in the middle of a stroke ends it" {
  tab = open_page()
  draw_hut(tab)
  press_along(tab, [(200.0, 400.0), (300.0, 300.0), (400.0, 400.0)])
  tab.press("n")
  tab.pointer_up()
  expect caption(tab).starts_with("Draw anything")
}

test "the help lists the keys, which do nothing while it's open" {
  tab = open_page()
  tab.click("Castle")
  tab.click("How it works")
  for label in ["Save stage", "Pen", "Move", "Rub out", "Lower it", "Stand it up"] {
    expect tab.has_text(css("dialog dl"), label)
  }

  tab.press("n")
  tab.press("escape")
  expect not tab.is_visible(css("dialog")) and caption(tab).starts_with("Add more lines")
}

test "the forces of a berg at rest are in line, with the weight pointing down" {
  tab = open_page()
  draw_hut(tab)
  find_the_rest(tab)
  wait(1s)
  expect not is_gold(tab, 640.0, 440.0)
  tab.click("Show the forces")
  wait(400ms)
  expect is_gold(tab, 640.0, 440.0)
  expect tab.color_at(canvas(), 640.0, 370.0) == TestColor { r: 255, g: 255, b: 255, a: 255 }
}

fn is_gold(tab: BrowserTab, x: F64, y: F64) -> Bool {
  tab.color_at(canvas(), x, y) == TestColor { r: 255, g: 194, b: 77, a: 255 }
}

test "every screen fits a small phone" {
  tab = open_page()
  tab.resize(360, 640)
  tab.click("Whale")
  expect not tab.overflows_horizontally(css("html"))
  find_the_rest(tab)
  tab.click("Save stage")
  expect not tab.overflows_horizontally(css("html"))
  toolbar = tab.bounding_box(css(".toolbar"))
  expect toolbar.y + toolbar.height <= 640.0 and tab.bounding_box(canvas()).height > 400.0
}

// Whether these are all inside the window and below the canvas, and none is over another.
fn all_fit(tab: BrowserTab, labels: [Str], width: Int, height: Int) -> Bool {
  sea = tab.bounding_box(canvas())
  boxes = labels.map(label => tab.bounding_box(label))
  not tab.overflows_horizontally(css("html")) and boxes.all(box => {
    (right, bottom) = (box.x + box.width, box.y + box.height)
    overlaps = boxes.count(
      other => other.x < right - 1.0
        and box.x < other.x + other.width - 1.0
        and other.y < bottom - 1.0
        and box.y < other.y + other.height - 1.0
    )
    box.x >= 0.0
      and right <= F64(width)
      and box.y >= sea.y + sea.height
      and bottom <= F64(height)
      and box.width >= 40.0
      and overlaps == 1
  })
}

test "the tools, the samples and Lower it fit a phone either way up, and a tablet" {
  set_time_limit(3m)
  (width, height) = each((320, 568), (640, 360), (844, 390), (780, 1024))
  tab = open_page()
  tab.resize(width, height)
  for label in ["Move", "Rub out", "Pen", "Flamingo"] { tab.click(label) }
  for_drawing = ["Pen", "Move", "Rub out", "Castle", "Rabbit", "Whale", "Flamingo", "Find the rest"]
  expect all_fit(tab, for_drawing[..] + ["Undo", "New drawing"], width, height)
  find_the_rest(tab)
  afloat = [
    "Push", "Melt", "Stand it up", "Show the forces", "Lower it", "New drawing",
    "Change the drawing", "Save stage",
  ]
  expect all_fit(tab, afloat, width, height)
  tab.click("Lower it")
  expect caption(tab).starts_with("Lowering")
}

test "with a berg afloat, every button fits the smallest phone in two rows" {
  set_time_limit(3m)
  tab = open_page()
  tab.resize(320, 568)
  tab.click(each("Castle", "Flamingo"))
  find_the_rest(tab)
  buttons = [
    "Undo", "Redo", "New drawing", "Push", "Melt", "Stand it up", "Show the forces",
    "Change the drawing", "Try another underside", "Save stage",
  ]
  expect all_fit(tab, buttons, 320, 568) and tab.bounding_box(css(".toolbar")).height < 120.0
}

fn width_in_window(tab: BrowserTab, label: Str, width: Int, height: Int) -> F64 {
  tab.resize(width, height)
  tab.bounding_box(label).width
}

test "the drawing tools lose their words in a low window, and Stand it up in a narrow one" {
  set_time_limit(3m)
  tab = open_page()
  for label in ["Pen", "Rub out"] {
    expect width_in_window(tab, label, 900, 560) > 60.0
    expect width_in_window(tab, label, 900, 559) == 44.0
  }

  tab.click("Castle")
  find_the_rest(tab)
  expect width_in_window(tab, "Stand it up", 1000, 800) > 100.0
  expect width_in_window(tab, "Stand it up", 999, 800) == 44.0
}

test "on a phone the camera still glides to the search, though a row of buttons goes" {
  tab = open_page()
  tab.resize(360, 640)
  tab.click("Whale")
  tab.set_frame_rate(50)
  wait(400ms)
  tab.click("Find the rest")
  wait(40ms)
  expect tab.color_at(canvas(), 20.0, 320.0).r > 150
  wait(1s)
  expect tab.color_at(canvas(), 20.0, 320.0).r < 60
}

test "the sea stays in sight when the window narrows round a drawing in the sky" {
  tab = open_page()
  drag_along(tab, [(200.0, 200.0), (260.0, 140.0), (320.0, 200.0), (260.0, 260.0), (200.0, 200.0)])
  tab.resize(500, 800)
  wait(1s)
  expect List.filled_by(28, i => 400.0 + F64(i) * 10.0).any(y => {
    color = tab.color_at(canvas(), 100.0, y)
    color.r < 45 and color.g > 90
  })
}

test "a stroke at the edge of a wide, low window stays where it's drawn" {
  tab = open_page()
  tab.resize(1920, 400)
  wait(1s)
  drag_along(tab, [(40.0, 260.0), (40.0, 160.0), (160.0, 160.0), (160.0, 260.0)])
  expect is_white_ice(tab, 100.0, 200.0)
}

test "random clicks, keys and reloads break nothing" {
  set_time_limit(3m)
  tab = open_page()
  tab.resize(480, 480)
  tab.click("Castle")
  find_the_rest(tab)
  tab.run_random_steps(60)
}
