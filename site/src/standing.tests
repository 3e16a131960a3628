// Stand it up, as a visitor uses it.
import test_tabs { BrowserTab, becomes_true, open_tab, wait }
import ./visitor {
  canvas, caption, chosen_tool, drag_along, gauge, gauges, is_pink, is_white_ice, melt_both_flanks,
  open_afloat, open_page, press_along, reading, reopen,
}

with test_tabs

fn open_rolled_rabbit() -> BrowserTab {
  tab = open_afloat("Rabbit")
  melt_both_flanks(tab)
  wait(20s)
  expect 65 <= reading(tab, "Tilt") <= 75
  tab
}

// How many separate runs of ice there are in the sky, at a height that only the ears can reach.
fn ears_up(tab: BrowserTab) -> Int {
  row = List.filled_by(30, i => is_white_ice(tab, 630.0 + F64(i) * 4.0, 210.0))
  List.filled_by(29, i => row[i + 1] and not row[i]).count(begins => begins)
}

// Whether the first stripe lies level, under the rabbit's feet.
fn has_level_stripe(tab: BrowserTab) -> Bool {
  List
    .filled_by(20, i => 325.0 + F64(i) * 3.0)
    .any(y => [620.0, 710.0].all(x => is_pink(tab.color_at(canvas(), x, y))))
}

test "the rolled rabbit comes upright in a second, with its ice, and then rolls again" {
  set_time_limit(3m)
  tab = open_rolled_rabbit()
  left = gauge(tab, "Ice left")
  expect ears_up(tab) == 0 and not has_level_stripe(tab)
  tab.set_frame_rate(20)
  wait(200ms)
  var tilts: List<Int> = [reading(tab, "Tilt")]
  tab.click("Stand it up")
  for i in 0..20 {
    expect tab.is_disabled("Stand it up")
    wait(50ms)
    tilts.push(reading(tab, "Tilt"))
    expect tilts[i + 1] <= tilts[i] and gauge(tab, "Ice left") == left
  }

  expect 30 <= tilts[10] <= 40 and tilts[20] == 0 and gauge(tab, "Above water") == "10%"
  expect ears_up(tab) == 2 and has_level_stripe(tab) and chosen_tool(tab) == "Melt"

  // The waterline that it lay at shows only while it's away from the surface.
  expect gauge(tab, "Old waterlines") == "2"
  tab.set_frame_rate(5)
  wait(20s)
  expect reading(tab, "Tilt") == tilts[0] and gauge(tab, "Old waterlines") == "1"
  expect tab.is_enabled("Stand it up")
}

test "one Undo takes back a turn, and the next takes back the last sweep" {
  set_time_limit(3m)
  tab = open_rolled_rabbit()
  (as_it_lay, left) = (gauges(tab), reading(tab, "Ice left"))
  tab.click("Stand it up")
  wait(200ms)
  tab.press("u")
  wait(5s)
  expect gauges(tab) != as_it_lay
  tab.press("ctrl+z")
  expect gauges(tab) == as_it_lay
  wait(2s)
  expect gauges(tab) == as_it_lay
  tab.click("Undo")
  expect left < reading(tab, "Ice left") < 100
}

test "the brush melts nothing until the berg has been let go" {
  set_time_limit(3m)
  tab = open_rolled_rabbit()
  left = reading(tab, "Ice left")
  sweep = [(500.0, 450.0), (800.0, 450.0)]
  tab.click("Stand it up")
  drag_along(tab, sweep)
  wait(800ms)
  expect reading(tab, "Ice left") == left
  drag_along(tab, sweep)
  expect reading(tab, "Ice left") < left
}

test "a brush that's still down when a turn ends begins to melt the berg, as a step of its own" {
  set_time_limit(3m)
  tab = open_afloat("Flamingo")
  wait(5s)
  tab.click("Melt")
  tab.press("u")
  press_along(tab, [(640.0, 500.0)])
  wait(800ms)
  expect gauge(tab, "Ice left") == "100%"
  wait(400ms)
  tab.pointer_up()
  expect reading(tab, "Ice left") < 100
  tab.click("Undo")
  expect gauge(tab, "Ice left") == "100%" and gauge(tab, "Tilt") == "0°"
}

test "a sweep that's under way ends, and is a step of its own" {
  set_time_limit(3m)
  tab = open_rolled_rabbit()
  whole = reading(tab, "Ice left")
  press_along(tab, [(520.0, 450.0), (620.0, 450.0)])
  tab.press("u")
  left = reading(tab, "Ice left")
  wait(2s)
  tab.point_at(canvas(), 700.0, 550.0)
  tab.pointer_up()
  expect reading(tab, "Ice left") == left and left < whole
  tab.click("Undo")
  expect reading(tab, "Ice left") == left and reading(tab, "Tilt") > 45
  tab.click("Undo")
  expect reading(tab, "Ice left") == whole
}

test "a berg from a stage can be stood up, and the stage stays as it was saved" {
  set_time_limit(3m)
  tab = open_rolled_rabbit()
  as_saved = gauges(tab)
  tab.click("Save stage")
  wait(200ms)
  reopen(tab)
  tab.click("Open stage 1")
  tab.click("Stand it up")
  expect becomes_true(1.4s, () => gauge(tab, "Tilt") == "0°")
  wait(400ms)
  tab.click("Open stage 1")
  expect gauges(tab) == as_saved
}

test "a stage that's saved in the middle of a turn opens half turned, and falls from there" {
  set_time_limit(3m)
  tab = open_afloat("Flamingo")
  wait(7s)
  tab.click("Stand it up")
  wait(600ms)
  tilt = reading(tab, "Tilt")
  tab.click("Save stage")
  wait(8s)
  tab.click("Open stage 1")
  expect reading(tab, "Tilt") == tilt and 10 < tilt < 60
  wait(10s)
  expect reading(tab, "Tilt") > 45 and caption(tab).contains("so over it went")
}

test "an upright berg can't be stood up, and a drawing has no such button" {
  set_time_limit(3m)
  tab = open_afloat("Castle")
  expect tab.is_disabled("Stand it up")
  tab.press("u")
  tab.click("Undo")
  expect caption(tab).starts_with("Add more lines") and not tab.is_visible("Stand it up")
}

test "a hold ends, and the castle comes upright and stays there" {
  set_time_limit(3m)
  tab = open_afloat("Castle")
  press_along(tab, [(380.0, 350.0), (380.0, 720.0)])
  expect becomes_true(10s, () => reading(tab, "Tilt") > 20)
  tab.press("u")
  wait(1.2s)
  for _ in 0..5 {
    expect gauges(tab) == ["10%", "0°", "100%", "0"]
    wait(1s)
  }

  expect caption(tab).starts_with("It floats, just as you drew it") and chosen_tool(tab) == "Push"
}

test "the flamingo is still called a failure, and goes over again though U is held" {
  set_time_limit(3m)
  tab = open_afloat("Flamingo")
  wait(5s)
  tab.key_down("u")
  expect becomes_true(1.4s, () => gauge(tab, "Tilt") == "0°")
  expect caption(tab).starts_with("No shape we tried") and tab.is_visible("Lower it")
  expect becomes_true(5s, () => reading(tab, "Tilt") > 60)
  tab.key_repeat("u")
  wait(1s)
  expect reading(tab, "Tilt") > 60
}

// The tilt that the next visit would open with.
fn kept_tilt() -> Int {
  next_visit = open_tab("/")
  tilt = reading(next_visit, "Tilt")
  next_visit.close()
  tilt
}

test "a berg that's stood up is kept once it's let go, and never half turned" {
  set_time_limit(3m)
  tab = open_rolled_rabbit()
  tilt = reading(tab, "Tilt")
  tab.press("u")
  wait(600ms)
  expect 10 < reading(tab, "Tilt") < 60 and kept_tilt() == tilt
  tab.press("d")
  tab.click("Undo")
  expect 10 < reading(tab, "Tilt") < 60 and kept_tilt() == tilt
  tab.click("Undo")
  expect reading(tab, "Tilt") == tilt
  tab.click("Redo")
  expect 10 < reading(tab, "Tilt") < 60 and kept_tilt() == tilt
  wait(1.6s)
  expect reading(tab, "Tilt") > 0 and kept_tilt() == 0
}

test "being let go is a change, which takes the place of another tab's work" {
  set_time_limit(3m)
  first = open_afloat("Flamingo")
  wait(3s)
  open_page().click("New drawing")
  first.press("u")
  expect caption(open_page()).starts_with("Draw anything")
  wait(600ms)
  expect kept_tilt() == 0
}
