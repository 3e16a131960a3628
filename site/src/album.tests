import test_tabs { BrowserTab, becomes_true, css, wait }
import ./visitor {
  caption, drag_along, find_the_rest, gauge, gauges, is_white_ice, melt_flank, open_afloat,
  open_page, reopen, stages,
}

with test_tabs

fn save_stage(tab: BrowserTab) {
  tab.click("Save stage")
  wait(200ms)
}

test "stages outlast a reload, and each opens as it was saved" {
  set_time_limit(3m)
  tab = open_afloat("Rabbit")
  save_stage(tab)
  melt_flank(tab, 800.0)
  wait(12s)
  readings = gauges(tab)
  left = gauge(tab, "Ice left")
  save_stage(tab)
  expect stages(tab) == ["Stage 2 {left} left", "Stage 1 100% left"] and left != "100%"

  reopen(tab)
  tab.click("Open stage 2")
  expect gauges(tab) == readings and gauge(tab, "Old waterlines") == "1"
  tab.click("Open stage 1")
  expect gauges(tab) == ["10%", "0°", "100%", "0"]

  // The drawing comes back with its berg.
  tab.click("Change the drawing")
  wait(3s)
  expect is_white_ice(tab, 700.0, 470.0) and tab.is_enabled("Find the rest")
}

test "a drawing that was begun at its head comes back from a stage with sky under its chin" {
  set_time_limit(3m)
  tab = open_page()
  drag_along(tab, [(720.0, 420.0), (700.0, 300.0), (860.0, 300.0), (860.0, 430.0), (720.0, 420.0)])
  drag_along(tab, [(540.0, 560.0), (540.0, 400.0), (740.0, 400.0), (740.0, 560.0)])
  find_the_rest(tab)
  save_stage(tab)
  reopen(tab)
  tab.click("Open stage 1")
  tab.click("Change the drawing")
  wait(3s)
  expect is_white_ice(tab, 800.0, 350.0) and not is_white_ice(tab, 800.0, 490.0)
}

test "saving twice keeps one, and melting afterward leaves it alone" {
  set_time_limit(3m)
  tab = open_afloat("Castle")
  save_stage(tab)
  save_stage(tab)
  expect tab.is_visible("That's already saved, as stage 1.")
  melt_flank(tab, 800.0)
  expect stages(tab) == ["Stage 1 100% left"]

  // Opening a stage doesn't lose the berg that was in the water.
  left = gauge(tab, "Ice left")
  tab.click("Open stage 1")
  expect caption(tab).starts_with("Rub the ice") and gauge(tab, "Ice left") == "100%"
  tab.click("Undo")
  expect gauge(tab, "Ice left") == left
}

test "a stage has a picture, and can be downloaded, removed and put back" {
  set_time_limit(3m)
  tab = open_afloat("Whale")
  save_stage(tab)
  ice = tab.color_at(css(".shelf canvas"), 80.0, 62.0)
  expect ice.b > 200 and ice.g > 150

  tab.click("Download stage 1")
  expect becomes_true(5s, () => tab.downloads().size == 1)
  picture = tab.downloads()[0]
  expect picture.name == "iceberg-stage-1.png" and picture.body[1..].starts_with("PNG")
  expect picture.body.be32(16) == 1600

  tab.click("Remove stage 1")
  expect stages(tab).is_empty()
  save_stage(tab)
  tab.click("Put it back")
  expect stages(tab) == ["Stage 2 100% left", "Stage 1 100% left"]
}

test "a damaged stage is left out, and the rest still show" {
  set_time_limit(3m)
  tab = open_afloat("Whale")
  save_stage(tab)
  stage = `"rings":[[]],"waterline":{"tilt":0,"level":0},"grooves":[],"marks":[],"first_area":1,"was_accepted":true`
  tab.store_file("stages/empty", (`{"number":2,"stage":{` + stage + "}}").bytes)
  tab.store_file("stages/junk", "junk".bytes)
  reopen(tab)
  expect stages(tab) == ["Stage 1 100% left"]
}

test "a drawing comes back from a stage with a dot whose ice had gone from under it" {
  set_time_limit(3m)
  tab = open_page()
  drag_along(tab, [(540.0, 330.0), (740.0, 330.0)])

  // The post takes the arms' props away. The pen then dives, and comes up as a dot where they were.
  drag_along(tab, [(640.0, 250.0), (640.0, 580.0), (710.0, 580.0), (710.0, 535.0)])
  expect is_white_ice(tab, 713.0, 538.0) and not is_white_ice(tab, 680.0, 538.0)
  find_the_rest(tab)
  save_stage(tab)
  tab.click("Open stage 1")
  tab.click("Change the drawing")
  wait(3s)
  expect is_white_ice(tab, 713.0, 538.0) and not is_white_ice(tab, 680.0, 538.0)
}

test "a rejected berg is still called one when its stage is opened" {
  set_time_limit(3m)
  tab = open_afloat("Flamingo")
  save_stage(tab)
  reopen(tab)
  tab.click("Open stage 1")
  expect caption(tab).starts_with("No shape we tried")
}

test "a visitor is told if there's no room for a stage" {
  set_time_limit(3m)
  tab = open_afloat("Whale")
  tab.set_storage_full(true)
  save_stage(tab)
  expect becomes_true(2s, () => tab.is_visible("Your changes couldn't be saved on this device."))

  // That notice comes only once, but every try is answered.
  answer = "Stage 1 isn't saved. Make room, and try again."
  expect becomes_true(2s, () => tab.is_visible(answer))
  expect becomes_true(8s, () => not tab.is_visible(answer))
  save_stage(tab)
  expect becomes_true(2s, () => tab.is_visible(answer))
}

test "a stage that found no room isn't called saved, and is saved by a second try" {
  set_time_limit(3m)
  tab = open_afloat("Whale")
  tab.set_storage_full(true)
  save_stage(tab)
  expect not says_saved(tab)

  tab.set_storage_full(false)
  save_stage(tab)
  expect tab.is_visible("Saved as stage 1.")
  reopen(tab)
  expect stages(tab) == ["Stage 1 100% left"]
}

fn says_saved(tab: BrowserTab) -> Bool {
  tab.screen().contains("Saved as stage") or tab.screen().contains("already saved")
}

// A second tab shows only what's really on the device.
test "a stage is called saved just when it's on the device, however the room comes and goes" {
  set_time_limit(3m)
  (first_is_full, second_is_full) = (each(false, true), each(false, true))
  tab = open_afloat("Whale")
  witness = open_page()
  for is_full in [first_is_full, second_is_full, false] {
    tab.set_storage_full(is_full)
    save_stage(tab)
    expect says_saved(tab) == (stages(witness) == ["Stage 1 100% left"])
    expect is_full or says_saved(tab)
    expect becomes_true(5s, () => not says_saved(tab))
  }
}

test "a stage with the highest number doesn't stop another from being saved" {
  set_time_limit(3m)
  tab = open_afloat("Whale")
  stage = `"rings":[],"waterline":{"tilt":0,"level":0},"grooves":[],"marks":[],"first_area":1,"was_accepted":true`
  tab.store_file("stages/last", (`{"number":4294967295,"stage":{` + stage + "}}").bytes)
  wait(400ms)
  save_stage(tab)
  expect stages(tab).size == 1
}
