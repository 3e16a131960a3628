import random
import test_tabs { BrowserTab, becomes_true, css, open_blank_tab, wait }
import ./commands { Command }
import ./visitor {
  canvas, caption, drag_along, draw_hut, draw_roof, find_the_rest, gauge, gauges, is_blue_ice,
  is_pink, is_white_ice, melt_flank, messages, open_afloat, open_page, press_along, reading, reopen,
  stages,
}

with test_tabs

fn is_empty(tab: BrowserTab) -> Bool {
  caption(tab).starts_with("Draw anything") and tab.is_disabled("New drawing")
}

test "a drawing outlasts a reload, with nothing to undo and nothing on the shelf" {
  tab = open_page()
  draw_hut(tab)
  draw_roof(tab)
  reopen(tab)
  expect is_white_ice(tab, 640.0, 500.0) and is_white_ice(tab, 640.0, 380.0)
  expect tab.is_enabled("Find the rest") and tab.is_disabled("Undo") and stages(tab).is_empty()
}

test "Undo and New drawing outlast a reload" {
  tab = open_page()
  draw_hut(tab)
  draw_roof(tab)
  tab.click("Undo")
  reopen(tab)
  expect is_white_ice(tab, 640.0, 500.0) and not is_white_ice(tab, 640.0, 380.0)
  tab.click("New drawing")
  reopen(tab)
  expect is_empty(tab) and not is_white_ice(tab, 640.0, 500.0)
}

test "a melted berg outlasts a reload" {
  set_time_limit(3m)
  tab = open_afloat("Castle")
  tab.click("Melt")
  drag_along(tab, [(540.0, 480.0), (740.0, 480.0)])
  left = gauge(tab, "Ice left")
  reopen(tab)
  expect caption(tab).starts_with("Give it a push") and gauge(tab, "Ice left") == left
}

// Something that a visitor does. A stroke melts a berg, since the brush is chosen first.
type Step = stroke(place: Int, is_taken_back: Bool) | press(Command) | sample | open_stage

fn take_step(tab: BrowserTab, step: Step) {
  match step {
    :stroke(place, is_taken_back) => {
      x = 100.0 + F64(place) * 80.0
      tab.press("m")
      tab.finger_down(canvas(), x, 180.0)
      tab.finger_move(canvas(), x + 40.0, 270.0)
      if is_taken_back { tab.cancel_touch() } else { tab.finger_up() }
    }
    :press(:help) => {}
    :press(command) => tab.press(command.keys.replace("mod", "ctrl"))
    :sample => if tab.is_visible("Whale") { tab.click("Whale") }
    :open_stage => if not stages(tab).is_empty() { tab.click("Open stage 1") }
  }

  expect becomes_true(8s, () => not caption(tab).starts_with("Trying shapes"))

  // The camera has to glide back for drawing.
  if step is :press(_) and not tab.is_visible(css(".gauges")) { wait(1.5s) }
}

// A berg's share of ice, or else a rough picture of the drawing.
fn work_in(tab: BrowserTab) -> Text {
  if tab.is_visible(css(".gauges")) { return gauge(tab, "Ice left") }
  wait(2s)
  List
    .filled_by(8, i => if is_white_ice(tab, 120.0 + F64(i) * 40.0, 255.0) { "#" } else { "." })
    .join("")
}

// Frames are slow to test, so the second tab is hidden while the first is used.
fn expect_each_step_kept(steps: [Step]) {
  (tab, next_visit) = (open_small_page(), open_small_page())
  for step in steps {
    next_visit.hide()
    take_step(tab, step)
    next_visit.show()
    next_visit.reload()
    wait(500ms)
    expect work_in(next_visit) == work_in(tab) and next_visit.is_disabled("Undo")
  }
}

fn open_small_page() -> BrowserTab {
  tab = open_blank_tab()
  tab.resize(480, 480)
  tab.visit("/")
  tab.set_frame_rate(4)
  wait(500ms)
  tab
}

test "after each kind of change, the next visit shows what this one does" {
  set_time_limit(3m)
  expect_each_step_kept([
    :stroke(0, false),
    :stroke(3, true),
    :sample,
    :press(:find),
    :stroke(1, false),
    :press(:save),
    :stroke(2, true),
    :press(:undo),
    :press(:redo),
    :press(:redraw),
    :open_stage,
    :press(:find_another),
    :press(:start_afresh),
    :press(:undo),
  ])
}

test "after each of some random steps, the next visit shows what this one does" {
  set_time_limit(3m)
  var rng = random.new(each(0..3))
  expect_each_step_kept(List.filled_by(14, _ => match rng.below(8) {
    0..=2 => Step.stroke(rng.below(4), rng.below(3) == 0)
    3 => if rng.below(2) == 0 { Step.sample } else { Step.open_stage }
    4 => Step.press(:find)
    else => Step.press(Command.all[rng.below(Command.all.size)])
  }))
}

test "a rejected berg that's reloaded as it's launched is still called one, and goes over" {
  set_time_limit(3m)
  tab = open_page()
  tab.click("Flamingo")
  find_the_rest(tab)
  tab.reload()
  expect caption(tab).starts_with("No shape we tried") and reading(tab, "Tilt") < 10
  expect becomes_true(8s, () => reading(tab, "Tilt") > 45)
}

test "a reload during a search brings back the drawing" {
  tab = open_page()
  tab.click("Castle")
  wait(400ms)
  castle = ice_in(tab)
  tab.click("Find the rest")
  wait(400ms)
  expect caption(tab).starts_with("Trying shapes")
  reopen(tab)
  expect ice_in(tab) == castle and castle.has(true) and tab.is_enabled("Find the rest")
}

// Where the ice is, at places all over the sky that a sample is drawn in.
fn ice_in(tab: BrowserTab) -> List<Bool> {
  List.filled_by(36, i => is_white_ice(tab, 445.0 + F64(i % 9) * 49.0, 300.0 + F64(i / 9) * 75.0))
}

test "half a stroke or half a sweep isn't kept" {
  set_time_limit(3m)
  tab = open_page()
  press_along(tab, [(440.0, 540.0), (440.0, 430.0), (840.0, 430.0)])
  wait(400ms)
  expect is_empty(open_page())
  tab.pointer_up()
  find_the_rest(tab)
  tab.click("Melt")
  press_along(tab, [(600.0, 450.0), (680.0, 450.0)])
  wait(6s)
  expect reading(tab, "Ice left") < 100 and gauge(open_page(), "Ice left") == "100%"
}

test "tabs leave each other alone, and the next visit gets the work that was changed last" {
  set_time_limit(3m)
  first = open_afloat("Castle")
  wait(3s)
  second = open_page()
  expect caption(second).starts_with("It floats")
  second.click("New drawing")
  wait(3s)
  draw_hut(second)
  expect caption(first).starts_with("It floats") and is_blue_ice(first, 640.0, 480.0)
  wait(10s)
  first.close()
  expect shows_hut(second) and shows_hut(open_page())
}

fn shows_hut(tab: BrowserTab) -> Bool {
  caption(tab).starts_with("Add more lines")
    and is_white_ice(tab, 450.0, 440.0)
    and not is_white_ice(tab, 640.0, 420.0)
}

test "a launch gives way to a later change in another tab, even one to the very same drawing" {
  set_time_limit(3m)
  (first, second) = (open_page(), open_page())
  first.click("Castle")
  first.click("Find the rest")
  second.click("Castle")
  expect becomes_true(8s, () => caption(first).starts_with("It floats"))
  expect caption(open_page()).starts_with("Add more lines")

  // A real change takes it back.
  first.click("Melt")
  drag_along(first, [(540.0, 480.0), (740.0, 480.0)])
  expect gauge(open_page(), "Ice left") == gauge(first, "Ice left")
  expect caption(second).starts_with("Add more lines")
}

fn draw_hut_in_another_tab() {
  other = open_page()
  other.click("New drawing")
  wait(3s)
  draw_hut(other)
  other.close()
}

test "a lowering or a turn that ends in an old tab leaves a newer drawing kept" {
  set_time_limit(3m)
  tab = open_afloat("Flamingo")
  wait(5s)
  tab.click(each("Lower it", "Stand it up"))
  wait(200ms)
  tab.hide()
  draw_hut_in_another_tab()
  tab.show()
  expect becomes_true(8s, () => tab.is_visible(css(".gauges")) and gauge(tab, "Tilt") == "0°")
  wait(8s)
  next_visit = open_page()
  expect shows_hut(next_visit)

  // The next change here takes it back.
  tab.click("Change the drawing")
  tab.close()
  reopen(next_visit)
  expect caption(next_visit).starts_with("Add more lines") and not shows_hut(next_visit)
}

test "a lowering takes the place of a drawing from before it was asked for" {
  set_time_limit(3m)
  tab = open_afloat("Flamingo")
  wait(5s)
  draw_hut_in_another_tab()
  tab.click("Lower it")
  wait(200ms)
  tab.hide()
  wait(4s)
  tab.show()
  wait(8s)
  tab.close()
  expect caption(open_page()).starts_with("It floats with part of your drawing under water")
}

// What's done in a second tab, while the first is left in the middle of a change. A slow change
// there may finish before the first tab's, or after it.
type Meanwhile = push | draw | draw_and_clear | change_slowly(finishes_first: Bool)

// The first words of the caption tell all the work in these tests apart.
fn kind_of_work(tab: BrowserTab) -> Text { caption(tab).first_bytes(8) }

fn let_finish(tab: BrowserTab) {
  tab.show()
  wait(3.5s)
  tab.hide()
}

fn expect_last_change_kept(keys: [Str], meanwhile: Meanwhile) {
  first = open_small_page()
  first.click("Flamingo")
  find_the_rest(first)
  second = open_small_page()
  expect becomes_true(5s, () => [first, second].all(tab => tab.is_enabled("Stand it up")))
  second.hide()

  // An empty page is what's kept, so a drawing that's cleared again leaves it just as it was.
  first.store(:local, key, none)
  for each_key in keys { first.press(each_key) }
  first.hide()
  second.show()
  match meanwhile {
    :push => drag_along(second, [(240.0, 200.0)])
    :draw | :draw_and_clear => {
      second.press("n")
      second.click("Whale")
      if meanwhile == :draw_and_clear { second.press("n") }
    }
    :change_slowly(finishes_first) => {
      second.press(if keys[0] == "l" { "u" } else { "l" })
      if finishes_first { let_finish(second) }
    }
  }

  second.hide()
  for tab in [first, second] { let_finish(tab) }
  expect kind_of_work(first) != kind_of_work(second) or meanwhile == :push
  expect kind_of_work(open_small_page())
    == kind_of_work(if meanwhile == :push { first } else { second })
}

test "the next visit gets the change that was asked for last, whichever finishes last" {
  set_time_limit(3m)
  expect_last_change_kept(
    [each("l", "u")],
    each(
      Meanwhile.push,
      Meanwhile.draw,
      Meanwhile.draw_and_clear,
      Meanwhile.change_slowly(true),
      Meanwhile.change_slowly(false),
    ),
  )
}

test "a slow change that Redo has come back to gives way to a later change, and only to that" {
  set_time_limit(3m)
  expect_last_change_kept(
    [each("l", "u"), "ctrl+z", "ctrl+shift+z"],
    each(Meanwhile.push, Meanwhile.draw),
  )
}

test "if a second tab is closed halfway through a turn, the first tab's lowering isn't kept either" {
  set_time_limit(3m)
  first = open_afloat("Flamingo")
  wait(7s)
  second = open_page()
  first.click("Lower it")
  wait(200ms)
  first.hide()
  second.click("Stand it up")
  wait(200ms)
  second.close()
  first.show()
  wait(8s)
  expect caption(first).starts_with("It floats with part of your drawing under water")
  first.close()
  expect caption(open_page()).starts_with("No shape we tried")
}

test "a lowering that was asked for with no room still gives way to a later change, and only to that" {
  set_time_limit(3m)
  is_overtaken = each(false, true)
  tab = open_small_page()
  tab.click("Flamingo")
  find_the_rest(tab)
  tab.set_storage_full(true)
  tab.press("l")
  tab.hide()
  tab.set_storage_full(false)
  if is_overtaken { open_small_page().press("d") }
  let_finish(tab)
  expect caption(open_small_page()).starts_with(if is_overtaken { "Add more" } else { "It floats" })
}

test "if what was kept is damaged, the page opens empty, with its stages" {
  set_time_limit(3m)
  tab = open_afloat("Whale")
  tab.click("Save stage")
  wait(200ms)
  text = tab.stored(:local, key) else panic("the berg should have been kept")
  for damaged in ["", "junk", text[..text.size / 2], text.replace("4", "5")] {
    tab.store(:local, key, damaged)
    reopen(tab)
    expect is_empty(tab) and stages(tab) == ["Stage 1 100% left"]
  }

  draw_hut(tab)
  reopen(tab)
  expect shows_hut(tab)
}

test "a berg that has rolled comes back as it rested, and isn't a stage" {
  set_time_limit(3m)
  tab = open_page()
  tab.click("Castle")
  wait(400ms)
  castle = ice_in(tab)
  find_the_rest(tab)
  wait(1s)
  melt_flank(tab, 760.0)
  wait(15s)
  (left, tilt) = (gauge(tab, "Ice left"), reading(tab, "Tilt"))
  expect tilt > 15 and gauge(tab, "Old waterlines") == "1"
  tab.reload()
  expect gauge(tab, "Ice left") == left and gauge(tab, "Old waterlines") == "1"
  expect (reading(tab, "Tilt") - tilt).abs() <= 2

  // The camera frames the berg afresh, and the stripe still runs along the foot of the castle.
  wait(600ms)
  expect is_pink(tab.color_at(canvas(), 700.0, 275.0))
    and is_pink(tab.color_at(canvas(), 810.0, 318.0))
    and not is_pink(tab.color_at(canvas(), 700.0, 295.0))
  tab.click("Save stage")
  wait(200ms)
  expect messages(tab) == ["Saved as stage 1."]
  tab.click("Change the drawing")
  wait(3s)
  expect ice_in(tab) == castle
}

test "a berg that's reloaded in the middle of a roll is kept again once it rests" {
  set_time_limit(3m)
  tab = open_afloat("Castle")
  melt_flank(tab, 760.0)
  tab.reload()
  expect reading(tab, "Tilt") < 5
  wait(15s)
  tilt = reading(tab, "Tilt")
  tab.reload()
  expect tilt > 15 and (reading(tab, "Tilt") - tilt).abs() <= 2
}

test "a berg that comes to rest, or is pushed, doesn't take the place of another tab's work" {
  set_time_limit(3m)
  first = open_afloat("Castle")
  second = open_page()
  second.click("New drawing")
  wait(3s)
  melt_flank(first, 760.0)
  draw_hut(second)
  second.close()
  first.click("Push")
  drag_along(first, [(640.0, 480.0)])
  wait(15s)
  expect reading(first, "Tilt") > 15 and shows_hut(open_page())
}

const no_room = "Your work can't be kept for next time. This device may have no room left."

test "with no room the page goes on working, says so once, and leaves its stages alone" {
  set_time_limit(3m)
  tab = open_afloat("Castle")
  tab.click("Save stage")
  wait(3s)
  readings = gauges(tab)
  tab.set_storage_full(true)
  tab.click("New drawing")
  wait(3s)
  draw_hut(tab)
  draw_roof(tab)
  expect is_white_ice(tab, 640.0, 500.0) and is_white_ice(tab, 640.0, 380.0)
  expect messages(tab) == [no_room]

  // New drawing needed no room, so the castle doesn't come back.
  reopen(tab)
  expect is_empty(tab) and messages(tab).is_empty() and stages(tab) == ["Stage 1 100% left"]
  tab.click("Open stage 1")
  expect caption(tab).starts_with("It floats") and gauges(tab) == readings
}

test "the notice isn't given again until the work has been kept, which each change tries" {
  set_time_limit(3m)
  tab = open_page()
  tab.set_storage_full(true)
  draw_hut(tab)
  expect messages(tab) == [no_room] and becomes_true(12s, () => messages(tab).is_empty())
  tab.click("Undo")
  draw_roof(tab)
  tab.click("Undo")
  expect messages(tab).is_empty()

  tab.set_storage_full(false)
  draw_hut(tab)
  expect messages(tab).is_empty() and shows_hut(open_page())
  tab.set_storage_full(true)
  draw_roof(tab)
  expect messages(tab) == [no_room] and shows_hut(open_page())
}
