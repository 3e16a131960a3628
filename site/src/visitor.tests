// What a visitor does and sees, for the page tests. Places are pixels of a 1280 by 800 window.
import test_tabs { BrowserTab, css, open_tab, wait }

// The surface is at this height while a tip is being drawn.
pub const horizon = 547.5

pub fn canvas() -> Text { css(".seascape canvas") }

pub fn open_page() -> BrowserTab {
  tab = open_tab("/")
  tab.set_frame_rate(5)
  wait(600ms)
  tab
}

pub fn caption(tab: BrowserTab) -> Text { tab.texts(css(".caption")).join("") }

pub fn press_along(tab: BrowserTab, places: [(F64, F64)]) {
  for i, (x, y) in places {
    tab.point_at(canvas(), x, y)
    if i == 0 { tab.pointer_down() }
  }
}

pub fn drag_along(tab: BrowserTab, places: [(F64, F64)]) {
  press_along(tab, places)
  tab.pointer_up()
  wait(400ms)
}

pub fn draw_hut(tab: BrowserTab) {
  drag_along(tab, [(440.0, horizon), (440.0, 430.0), (840.0, 430.0), (840.0, horizon)])
}

pub fn is_white_ice(tab: BrowserTab, x: F64, y: F64) -> Bool {
  color = tab.color_at(canvas(), x, y)
  color.r > 160 and color.g > 200 and color.b > 230
}
