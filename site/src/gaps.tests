// Which gaps between strokes are closed, in windows of each size.
import test_tabs { BrowserTab, wait }
import ./visitor { canvas, drag_along, is_white_ice, open_page }

with test_tabs

// Draws a house in two strokes that miss at the ridge, and returns the height of the sea.
fn draw_split_house(tab: BrowserTab, gap: F64) -> F64 {
  sea = tab.bounding_box(canvas())
  (middle, surface) = (sea.width / 2.0, sea.height * 0.75)
  for side in [-1.0, 1.0] {
    corners = [(50.0, 0.0), (50.0, 50.0), (gap / 2.0, 80.0)]
    drag_along(tab, corners.map(((across, up)) => (middle + across * side, surface - up)))
  }

  surface
}

test "a gap of ten pixels is closed on a phone on its side, and one of forty isn't on a desktop" {
  set_time_limit(3m)
  (width, height, gap) =
    each((667, 331, 10.0), (568, 320, 10.0), (844, 340, 10.0), (1280, 800, 40.0))
  tab = open_page()
  tab.resize(width, height)
  wait(600ms)
  surface = draw_split_house(tab, gap)
  expect is_white_ice(tab, F64(width) / 2.0, surface - 30.0) == (gap == 10.0)
}

test "turning the phone neither opens a gap nor closes one" {
  set_time_limit(3m)
  gap = each(10.0, 20.0)
  tab = open_page()
  tab.resize(667, 331)
  wait(600ms)
  _ = draw_split_house(tab, gap)
  tab.resize(331, 667)
  wait(600ms)
  surface = tab.bounding_box(canvas()).height * 0.75
  expect is_white_ice(tab, 165.0, surface - 30.0) == (gap == 10.0)
  expect is_white_ice(tab, 130.0, surface - 30.0)
}
