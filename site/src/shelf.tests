// The saved stages, in windows of each size.
import test_tabs { BoundingBox, BrowserTab, css, open_blank_tab, wait }
import ./visitor { drag_along, find_the_rest, open_afloat, stages }

with test_tabs

fn save_three_stages(tab: BrowserTab) {
  tab.click("Melt")
  for x in [560.0, 640.0, 720.0] {
    drag_along(tab, [(x, 480.0)])
    tab.click("Save stage")
  }

  wait(4s)
  expect stages(tab).size == 3
}

fn is_inside(box: BoundingBox, room: BoundingBox) -> Bool {
  box.x >= room.x - 0.5
    and box.y >= room.y - 0.5
    and box.x + box.width <= room.x + room.width + 0.5
    and box.y + box.height <= room.y + room.height + 0.5
}

// Hovering over something scrolls to it, and fails if it's covered. It's slow, so a test of many
// windows looks at just the stage that's furthest along the shelf.
fn expect_in_reach(tab: BrowserTab, width: Int, height: Int, first_place: Int = 3) {
  tab.resize(width, height)
  whole_window = BoundingBox { x: 0.0, y: 0.0, width: F64(width), height: F64(height) }
  for place in first_place..=3 {
    card = ".shelf li:nth-child({place})"
    scroll_to(tab, css(card))
    box = tab.bounding_box(css(card))
    expect is_inside(box, tab.bounding_box(css(".shelf"))) and is_inside(box, whole_window)
    expect tab.bounding_boxes(css("{card} :is(canvas, p, button)"))
      .all(part => is_inside(part, box))
    expect tab.bounding_box(css("{card} canvas")).height >= 50.0
    for action in ["Open", "Download", "Remove"] { tab.hover("{action} stage {4 - place}") }
  }

  // The page may have to be scrolled down to the toolbar.
  toolbar = tab.bounding_box(css(".toolbar"))
  expect tab.bounding_boxes(css(".toolbar button")).all(button => is_inside(button, toolbar))
  expect not toolbar.overlaps(tab.bounding_box(css(".shelf")))
  tab.hover(css(".toolbar .primary"))
  expect not tab.overflows_horizontally(css("html"))
}

// Scrolls the shelf until the card is as near its middle as it goes.
fn scroll_to(tab: BrowserTab, card: Str) {
  tab.hover(card)
  (box, shelf) = (tab.bounding_box(card), tab.bounding_box(css(".shelf")))
  across = box.x - shelf.x + (box.width - shelf.width) / 2.0
  down = box.y - shelf.y + (box.height - shelf.height) / 2.0
  if not is_inside(box, shelf) { tab.scroll_by(card, across, down) }
}

test "on a small phone on its side, each stage can be seen and pressed" {
  set_time_limit(3m)
  tab = open_afloat("Castle")
  save_three_stages(tab)
  phones = [(568, 320), (667, 331), (640, 360), (740, 360)]
  for (width, height) in phones { expect_in_reach(tab, width, height, first_place: 1) }
  tab.click("New drawing")
  for (width, height) in phones { expect_in_reach(tab, width, height, first_place: 1) }
  tab.click("Download stage 2")
  tab.click("Remove stage 3")
  tab.click("Open stage 1")
  expect tab.downloads().size == 1 and stages(tab).size == 2 and tab.is_visible(css(".gauges"))
}

// The sizes are on each side of every place where style.css changes the layout.
test "a stage is in reach of a mouse or a finger in any window from 568 by 320 or 320 by 568" {
  set_time_limit(5m)
  tab = open_blank_tab()
  if each(false, true) { tab.add_touch_screen() }
  tab.visit("/")
  tab.set_frame_rate(5)
  tab.click("Flamingo")
  find_the_rest(tab)
  save_three_stages(tab)
  tab.set_frame_rate(1)
  for _ in 0..2 {
    for width in [568, 779, 780, 1000] {
      for height in [320, 419, 420, 560] { expect_in_reach(tab, width, height) }
    }

    for width in [320, 360, 460, 780] { expect_in_reach(tab, width, max(width, 568)) }
    tab.press("n")
  }
}
