// What a visitor does and sees, for the page tests. Places are pixels of a 1280 by 800 window.
import test_tabs { BrowserTab, TestColor, becomes_true, css, open_tab, wait }

// The surface is at this height while a tip is being drawn.
pub const horizon = 547.5

pub fn canvas() -> Text { css(".seascape canvas") }

pub fn open_page() -> BrowserTab {
  tab = open_tab("/")
  tab.set_frame_rate(5)
  wait(600ms)
  tab
}

pub fn reopen(tab: BrowserTab) {
  tab.reload()
  wait(600ms)
}

pub fn chosen_tool(tab: BrowserTab) -> Text {
  tab.texts(css(".tools [aria-pressed=true]")).join("")
}

pub fn caption(tab: BrowserTab) -> Text { tab.texts(css(".caption")).join("") }

pub fn stages(tab: BrowserTab) -> List<Text> { tab.texts(css(".shelf p")) }

pub fn messages(tab: BrowserTab) -> List<Text> {
  tab.texts(css(".toasts [data-kind]")).map(text => text.replace(" ×", ""))
}

pub fn press_along(tab: BrowserTab, places: [(F64, F64)]) {
  for i, (x, y) in places {
    tab.point_at(canvas(), x, y)
    if i == 0 { tab.pointer_down() }
  }
}

pub fn drag_along(tab: BrowserTab, places: [(F64, F64)]) {
  press_along(tab, places)
  tab.pointer_up()
  wait(400ms)
}

pub fn draw_hut(tab: BrowserTab) {
  drag_along(tab, [(440.0, horizon), (440.0, 430.0), (840.0, 430.0), (840.0, horizon)])
}

pub fn draw_roof(tab: BrowserTab) {
  drag_along(tab, [(420.0, 430.0), (640.0, 300.0), (860.0, 430.0)])
}

pub fn is_white_ice(tab: BrowserTab, x: F64, y: F64) -> Bool {
  color = tab.color_at(canvas(), x, y)
  color.r > 160 and color.g > 200 and color.b > 230
}

pub fn is_blue_ice(tab: BrowserTab, x: F64, y: F64) -> Bool {
  color = tab.color_at(canvas(), x, y)
  color.b > 185 and color.b > color.r + 70
}

// Whether a pale upright line shows here in the sea, too faintly to be ice.
pub fn has_sunk_line(tab: BrowserTab, x: F64, y: F64) -> Bool {
  red = tab.color_at(canvas(), x, y).r
  red < 130 and [x - 9.0, x + 9.0].all(beside => tab.color_at(canvas(), beside, y).r + 25 < red)
}

pub fn is_pink(color: TestColor) -> Bool { color.r > 200 and color.g < 170 }

pub fn gauges(tab: BrowserTab) -> List<Text> { tab.texts(css(".gauges dd")) }

pub fn gauge(tab: BrowserTab, name: Str) -> Text {
  tab.texts(css(".gauges div:has(dt) dd"))[
    tab.texts(css(".gauges dt")).find(name) else panic("there's no such gauge")
  ]
}

pub fn reading(tab: BrowserTab, name: Str) -> Int {
  gauge(tab, name).replace("%", "").replace("°", "").to_int() else panic("a gauge shows a number")
}

pub fn find_the_rest(tab: BrowserTab) {
  tab.click("Find the rest")
  expect becomes_true(8s, () => tab.is_visible(css(".gauges")))
}

pub fn open_afloat(sample: Str) -> BrowserTab {
  tab = open_page()
  tab.click(sample)
  find_the_rest(tab)
  wait(1s)
  tab
}

// Whether the first stripe's pink shows anywhere in the top of the sea, in this column.
pub fn has_stripe(tab: BrowserTab, x: F64) -> Bool {
  List.filled_by(30, i => 325.0 + F64(i) * 4.0).any(y => is_pink(tab.color_at(canvas(), x, y)))
}

// Draws the warm brush straight down through a sample's berg.
pub fn melt_flank(tab: BrowserTab, x: F64) {
  tab.click("Melt")
  drag_along(tab, [(x, 280.0), (x, 720.0)])
}

pub fn melt_both_flanks(tab: BrowserTab) {
  for x in [760.0, 520.0] { melt_flank(tab, x) }
}
