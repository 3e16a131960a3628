import test_tabs { becomes_true, wait }
import ./commands { Command }
import ./visitor {
  canvas, caption, drag_along, draw_hut, gauge, has_stripe, is_blue_ice, is_white_ice,
  melt_both_flanks, melt_flank, open_afloat, open_page, press_along, reading,
}

with test_tabs

test "a tap makes the berg bob, and it settles as it was" {
  set_time_limit(3m)
  tab = open_afloat("Castle")
  drag_along(tab, [(800.0, 400.0)])
  expect reading(tab, "Above water") < 10 and reading(tab, "Tilt") > 0
  expect becomes_true(3s, () => reading(tab, "Above water") > 10)
  wait(12s)
  expect gauge(tab, "Above water") == "10%" and gauge(tab, "Tilt") == "0°"
}

test "a tap on the open sea moves nothing" {
  set_time_limit(3m)
  tab = open_afloat("Castle")
  drag_along(tab, [(1200.0, 600.0)])
  expect gauge(tab, "Above water") == "10%" and gauge(tab, "Tilt") == "0°"
}

test "a berg stays tilted for as long as it's held down" {
  set_time_limit(3m)
  tab = open_afloat("Whale")
  press_along(tab, [(800.0, 380.0), (800.0, 430.0)])
  wait(10s)
  expect reading(tab, "Tilt") > 3
  tab.pointer_up()
  wait(12s)
  expect gauge(tab, "Tilt") == "0°"
}

test "the warm brush melts all along a quick sweep, and one Undo brings it back" {
  set_time_limit(3m)
  tab = open_afloat("Castle")
  tab.click("Melt")
  expect is_blue_ice(tab, 640.0, 480.0) and gauge(tab, "Ice left") == "100%"
  drag_along(tab, [(540.0, 480.0), (740.0, 480.0)])

  // The brush clears 17,000 square pixels, of a berg that has about 190,000.
  expect not is_blue_ice(tab, 640.0, 480.0) and 89 <= reading(tab, "Ice left") <= 92
  tab.click("Undo")
  wait(400ms)
  expect is_blue_ice(tab, 640.0, 480.0) and gauge(tab, "Ice left") == "100%"
}

test "a brush that only hovers, or that misses, melts nothing and leaves nothing to undo" {
  set_time_limit(3m)
  tab = open_afloat("Castle")
  tab.click("Melt")
  drag_along(tab, [(1200.0, 600.0), (1200.0, 400.0)])
  tab.point_at(canvas(), 640.0, 480.0)
  wait(400ms)
  expect gauge(tab, "Ice left") == "100%"
  tab.click("Undo")
  expect caption(tab).starts_with("Add more lines")
}

test "slicing off both flanks rolls the berg over" {
  set_time_limit(3m)
  tab = open_afloat("Rabbit")
  melt_both_flanks(tab)
  expect becomes_true(10s, () => caption(tab).starts_with("It rolled over"))
  expect reading(tab, "Tilt") >= 45
}

test "a berg can be melted away altogether, and brought back" {
  set_time_limit(3m)
  tab = open_afloat("Whale")
  tab.click("Melt")
  drag_along(
    tab,
    List.filled_by(36, i => (250.0 + F64((i + 1) / 2 % 2) * 780.0, 20.0 + F64(i / 2) * 41.0)),
  )
  expect caption(tab).starts_with("It's all melted") and tab.is_disabled("Melt")
  tab.click("Undo")
  expect gauge(tab, "Ice left") == "100%"
}

test "a berg that has tilted shows its old waterline, along the foot of its tip" {
  set_time_limit(3m)
  tab = open_afloat("Rabbit")
  expect gauge(tab, "Old waterlines") == "0" and not has_stripe(tab, 700.0)
  melt_flank(tab, 800.0)
  wait(12s)
  expect gauge(tab, "Old waterlines") == "1" and has_stripe(tab, 700.0)
}

test "the keyboard alone can draw a tip, float it and melt it" {
  set_time_limit(3m)
  tab = open_page()
  tab.focus(canvas())
  tab.key_down("space")
  for _ in 0..14 { tab.press("right") }
  tab.key_up("space")
  wait(400ms)

  // The line ran to the right from the middle of the canvas, and its ends went down to the sea.
  expect is_white_ice(tab, 750.0, 450.0) and not is_white_ice(tab, 600.0, 450.0)
  tab.press("f")
  wait(7s)
  tab.press("m")
  tab.key_down("space")
  for _ in 0..20 { tab.press("left") }
  tab.key_up("space")
  expect reading(tab, "Ice left") < 95
}

test "a stroke by the keys ends when the focus leaves" {
  set_time_limit(3m)
  tab = open_page()
  tab.focus(canvas())
  tab.key_down("space")
  for _ in 0..5 { tab.press("right") }
  tab.focus("Castle")
  expect caption(tab).starts_with("Add more lines")
}

test "a stray key doesn't lose the stroke that's being drawn" {
  tab = open_page()
  press_along(tab, [(440.0, 540.0), (440.0, 430.0), (840.0, 430.0)])
  tab.press("m")
  tab.point_at(canvas(), 840.0, 540.0)
  tab.pointer_up()
  wait(400ms)
  expect is_white_ice(tab, 820.0, 500.0)
}

test "a stroke by the keys doesn't jump when the mouse leaves the picture" {
  tab = open_page()
  tab.point_at(canvas(), 200.0, 300.0)
  tab.focus(canvas())
  tab.key_down("space")
  for _ in 0..4 { tab.press("right") }
  tab.hover("Castle")
  for _ in 0..4 { tab.press("right") }
  tab.key_up("space")
  wait(400ms)
  expect is_white_ice(tab, 310.0, 450.0) and not is_white_ice(tab, 500.0, 450.0)
}

test "whichever shortcut interrupts a stroke, the stroke stays or is one step away" {
  set_time_limit(3m)
  tab = open_page()
  for command in Command.all {
    draw_hut(tab)
    press_along(tab, [(100.0, 540.0), (200.0, 350.0), (300.0, 540.0)])
    tab.press(command.keys.replace("mod", "ctrl"))
    tab.pointer_up()
    match command {
      :undo => tab.click("Redo")
      :start_afresh | :find => tab.click("Undo")
      :help => tab.press("escape")
      else => {}
    }

    wait(400ms)
    expect is_white_ice(tab, 200.0, 480.0) and is_white_ice(tab, 640.0, 480.0)
    tab.click("New drawing")
  }
}

test "nothing that the mouse or a finger does changes a stroke by the keys" {
  set_time_limit(3m)
  tab = open_page()
  tab.point_at(canvas(), 200.0, 300.0)
  tab.focus(canvas())
  tab.key_down("space")
  for meddling in 0..5 {
    match meddling {
      0 => tab.point_at(canvas(), 900.0, 200.0)
      1 => drag_along(tab, [(800.0, 200.0), (1000.0, 300.0)])
      2 => tab.hover("Castle")
      3 => tab.tap(canvas())
      else => {
        tab.finger_down(canvas(), 900.0, 300.0)
        tab.cancel_touch()
      }
    }

    for _ in 0..2 { tab.press("right") }
  }

  tab.key_up("space")
  wait(400ms)

  // Ten presses make a level line from 200 to 360, which is filled down to the sea.
  for x in [205.0, 280.0, 355.0] {
    expect is_white_ice(tab, x, 320.0) and not is_white_ice(tab, x, 290.0)
  }

  expect [375.0, 500.0, 640.0, 900.0].all(x => not is_white_ice(tab, x, 450.0))
}

test "with Shift, the keys take steps that are fine enough to draw a slope" {
  set_time_limit(3m)
  tab = open_page()
  tab.point_at(canvas(), 300.0, 400.0)
  tab.focus(canvas())
  tab.key_down("space")
  for _ in 0..20 {
    tab.press("shift+right")
    tab.press("shift+up")
  }

  tab.key_up("space")
  wait(400ms)
  for x in [305.0, 315.0, 325.0, 335.0] {
    expect is_white_ice(tab, x, 712.0 - x) and not is_white_ice(tab, x, 688.0 - x)
  }

  expect not is_white_ice(tab, 355.0, 450.0)
}
