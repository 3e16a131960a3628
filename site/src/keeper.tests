import test_tabs { BrowserTab, becomes_true, css, open_blank_tab, wait }
import ./commands { Command }
import ./visitor {
  canvas, caption, drag_along, draw_hut, draw_roof, gauge, has_stripe, is_white_ice, open_afloat,
  open_page, reading, stages,
}

with test_tabs

fn reopen(tab: BrowserTab) {
  tab.reload()
  wait(600ms)
}

fn is_empty(tab: BrowserTab) -> Bool {
  caption(tab).starts_with("Draw anything") and tab.is_disabled("New drawing")
}

test "a drawing outlasts a reload, with nothing to undo and nothing on the shelf" {
  tab = open_page()
  draw_hut(tab)
  draw_roof(tab)
  reopen(tab)
  expect is_white_ice(tab, 640.0, 500.0) and is_white_ice(tab, 640.0, 380.0)
  expect tab.is_enabled("Find the rest") and tab.is_disabled("Undo") and stages(tab).is_empty()
}

test "so do Undo and New drawing" {
  tab = open_page()
  draw_hut(tab)
  draw_roof(tab)
  tab.click("Undo")
  reopen(tab)
  expect is_white_ice(tab, 640.0, 500.0) and not is_white_ice(tab, 640.0, 380.0)
  tab.click("New drawing")
  reopen(tab)
  expect is_empty(tab) and not is_white_ice(tab, 640.0, 500.0)
}

test "a melted berg outlasts a reload" {
  set_time_limit(3m)
  tab = open_afloat("Castle")
  tab.click("Melt")
  drag_along(tab, [(540.0, 480.0), (740.0, 480.0)])
  left = gauge(tab, "Ice left")
  reopen(tab)
  expect caption(tab).starts_with("Give it a push") and gauge(tab, "Ice left") == left
}

// Something that a visitor does. A stroke melts a berg, since the brush is chosen first.
type Step = stroke(place: u8, is_taken_back: Bool) | press(Command) | sample | open_stage

fn take_step(tab: BrowserTab, step: Step) {
  match step {
    :stroke(place, is_taken_back) => {
      x = 100.0 + F64(place % 4) * 80.0
      tab.press("m")
      tab.finger_down(canvas(), x, 180.0)
      tab.finger_move(canvas(), x + 40.0, 270.0)
      if is_taken_back { tab.cancel_touch() } else { tab.finger_up() }
    }
    :press(:help) => {}
    :press(command) => tab.press(command.keys.replace("mod", "ctrl"))
    :sample => if tab.is_visible("Whale") { tab.click("Whale") }
    :open_stage => if not stages(tab).is_empty() { tab.click("Open stage 1") }
  }

  expect becomes_true(8s, () => not caption(tab).starts_with("Trying shapes"))
}

// A berg's share of ice, or else a rough picture of the drawing.
fn work_in(tab: BrowserTab) -> Text {
  if tab.is_visible(css(".gauges")) { return gauge(tab, "Ice left") }
  wait(2s)
  List
    .filled_by(8, i => if is_white_ice(tab, 120.0 + F64(i) * 40.0, 255.0) { "#" } else { "." })
    .join("")
}

fn expect_each_step_kept(steps: [Step]) {
  tab = open_small_page()
  for step in steps {
    take_step(tab, step)
    shown = work_in(tab)
    next_visit = open_small_page()
    expect work_in(next_visit) == shown and next_visit.is_disabled("Undo")
    next_visit.close()
  }
}

fn open_small_page() -> BrowserTab {
  tab = open_blank_tab()
  tab.resize(480, 480)
  tab.visit("/")
  tab.set_frame_rate(4)
  wait(500ms)
  tab
}

test "after each kind of change, the next visit shows what this one does" {
  set_time_limit(3m)
  expect_each_step_kept([
    :stroke(0, false),
    :stroke(3, true),
    :sample,
    :press(:find),
    :stroke(1, false),
    :press(:save),
    :stroke(2, true),
    :press(:undo),
    :press(:redo),
    :press(:redraw),
    :open_stage,
    :press(:find_another),
    :press(:start_afresh),
    :press(:undo),
  ])
}

test "so it does after any steps at all" (starts_afloat: Bool, steps: [Step; 4]) {
  set_time_limit(3m)
  start: List<Step> = if starts_afloat { [:sample, :press(:find)] } else { [:stroke(0, false)] }
  expect_each_step_kept(start + steps.list())
}
