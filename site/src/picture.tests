// These read the canvas back, for a berg whose place on it can be worked out by hand.
import json
import math { pi }
import test_tabs { BrowserTab, TestColor, wait }
import ./album { Saved }
import ./rules/buoyancy { Waterline }
import ./rules/helpers { block, path }
import ./rules/stage { Stage }
import ./rules/stripes { Mark }
import ./visitor {
  canvas, drag_along, gauge, is_blue_ice, is_pink, is_white_ice, open_page, press_along,
}

with test_tabs

// A column 200 wide and 600 high, which has fallen clockwise and floats on its side. The camera
// puts its middle at (640, 417) and zooms by 1.397, so it spans 221 to 1059 across and 277 to 557
// down, with the surface at 305.
fn fallen_column() -> Stage {
  Stage {
    rings: [block(-100.0, -300.0, 100.0, 300.0)],
    waterline: Waterline { tilt: pi / 2.0, level: -80.0 },
    grooves: [path([(-50.0, -150.0), (50.0, -150.0)])],
    marks: [
      Mark { number: 0, waterline: Waterline { tilt: 0.0, level: -200.0 } },
      Mark { number: 2, waterline: Waterline { tilt: pi / 4.0, level: 0.0 } },
    ],
    first_area: 160_000.0,
    was_accepted: true,
  }
}

fn open_fallen_column() -> BrowserTab {
  tab = open_page()
  tab.store_file("stages/column", json.encode(Saved { number: 1, stage: fallen_column() }).bytes)
  wait(400ms)
  tab.click("Open stage 1")
  wait(3s)
  tab
}

fn is_green(color: TestColor) -> Bool { color.g > 200 and color.b < 180 }

test "the ice, its stripes and its gauges all show how it lies" {
  tab = open_fallen_column()
  expect is_white_ice(tab, 300.0, 290.0) and not is_white_ice(tab, 300.0, 270.0)
  expect is_blue_ice(tab, 230.0, 545.0) and not is_blue_ice(tab, 212.0, 545.0)
  expect is_blue_ice(tab, 1050.0, 545.0) and not is_blue_ice(tab, 1050.0, 565.0)

  // The top of the column is now on the right, and the second stripe runs down to the right.
  expect is_pink(tab.color_at(canvas(), 919.0, 450.0))
  expect not is_pink(tab.color_at(canvas(), 361.0, 450.0))
  expect is_green(tab.color_at(canvas(), 710.0, 487.0))
  expect not is_green(tab.color_at(canvas(), 570.0, 487.0))
  readings = ["Above water", "Tilt", "Ice left", "Old waterlines"].map(name => gauge(tab, name))
  expect readings == ["10%", "90°", "75%", "2"]
}

test "a groove is painted on the ice, and has turned with it" {
  tab = open_fallen_column()

  // It ran across the column 150 above its middle, so it now runs from 347 to 487 down, at 849.
  for y in [360.0, 470.0] {
    expect is_darker(tab, 849.0, y) and not is_darker(tab, 431.0, y)
  }

  expect not is_darker(tab, 849.0, 505.0)
}

// Whether the ice here is plainly darker than it is on both sides.
fn is_darker(tab: BrowserTab, x: F64, y: F64) -> Bool {
  [x - 8.0, x + 8.0].all(
    beside => tab.color_at(canvas(), x, y).g + 20 < tab.color_at(canvas(), beside, y).g
  )
}

test "the weight acts from the middle of the ice, and the lift from the middle of its wet part" {
  (gold, white) =
    (TestColor { r: 255, g: 194, b: 77, a: 255 }, TestColor { r: 255, g: 255, b: 255, a: 255 })
  tab = open_fallen_column()
  expect tab.color_at(canvas(), 640.0, 490.0) != gold
  tab.click("Show the forces")
  wait(400ms)

  // Each arrow is 84 long. The weight's starts at 417, and the lift's 14 pixels lower.
  expect tab.color_at(canvas(), 640.0, 417.0) == gold
    and tab.color_at(canvas(), 640.0, 498.0) == gold
  expect tab.color_at(canvas(), 640.0, 350.0) == white
    and tab.color_at(canvas(), 640.0, 341.0) != white
}

test "a piece that's cut off floats for a while, and then is gone" {
  tab = open_fallen_column()
  tab.click("Melt")
  drag_along(tab, [(340.0, 230.0), (340.0, 620.0)])

  // The brush clears the ice up to 374, which leaves 490 of the 800 units that there once were.
  expect gauge(tab, "Ice left") == "61%"
  expect List.filled_by(8, i => 140.0 + F64(i) * 20.0).any(x => is_blue_ice(tab, x, 420.0))
  wait(5s)
  expect not List.filled_by(8, i => 120.0 + F64(i) * 20.0).any(x => is_blue_ice(tab, x, 420.0))
}

test "a berg with a new stripe isn't taken for a stage that has the same ice without it" {
  tab = open_fallen_column()
  tab.click("Remove stage 1")
  earlier = Stage { ..fallen_column(), marks: fallen_column().marks[..1].list() }
  tab.store_file("stages/earlier", json.encode(Saved { number: 2, stage: earlier }).bytes)
  wait(400ms)
  tab.click("Save stage")
  expect tab.is_visible("Saved as stage 3.")
  wait(200ms)
  tab.click("Save stage")
  expect tab.is_visible("That's already saved, as stage 3.")
}

test "the underside fades in" {
  set_time_limit(3m)
  tab = open_page()
  tab.click("Whale")
  tab.click("Find the rest")
  wait(1s)
  var blues = List<Int>()
  for _ in 0..25 {
    wait(200ms)
    blues.push(tab.color_at(canvas(), 640.0, 520.0).b)
  }

  expect blues.count(blue => 130 < blue < 200) >= 2 and blues[24] > 200
}

// Whether any of the column shows at the bottom of the canvas, where all else fades to black.
fn runs_off_bottom(tab: BrowserTab) -> Bool {
  bottom = tab.bounding_box(canvas()).height - 10.0
  List.filled_by(20, i => 340.0 + F64(i) * 20.0).any(x => tab.color_at(canvas(), x, bottom).b > 75)
}

test "the column stays in view as it's stood up, even with the brush down" {
  set_time_limit(3m)
  has_brush_down = each(false, true)
  tab = open_fallen_column()
  tab.click("Melt")
  tab.set_frame_rate(25)
  wait(200ms)
  tab.click("Stand it up")
  if has_brush_down { press_along(tab, [(100.0, 200.0)]) }
  for _ in 0..13 {
    wait(80ms)
    expect not runs_off_bottom(tab)
  }

  // It stands on end.
  expect gauge(tab, "Tilt") == "0°" and gauge(tab, "Above water") == "10%"
  expect is_blue_ice(tab, 640.0, 520.0) and not is_blue_ice(tab, 850.0, 520.0)
}
