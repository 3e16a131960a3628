import test_tabs { becomes_true, wait }
import ./visitor { drag_along, gauge, open_afloat, press_along, reading }

with test_tabs

test "a tap makes the berg bob, and it settles as it was" {
  tab = open_afloat("Castle")
  drag_along(tab, [(800.0, 400.0)])
  expect reading(tab, "Above water") < 10 and reading(tab, "Tilt") > 0
  expect becomes_true(3s, () => reading(tab, "Above water") > 10)
  wait(12s)
  expect gauge(tab, "Above water") == "10%" and gauge(tab, "Tilt") == "0°"
}

test "a tap on the open sea moves nothing" {
  tab = open_afloat("Castle")
  drag_along(tab, [(1200.0, 600.0)])
  expect gauge(tab, "Above water") == "10%" and gauge(tab, "Tilt") == "0°"
}

test "a berg stays tilted for as long as it's held down" {
  tab = open_afloat("Whale")
  press_along(tab, [(800.0, 380.0), (800.0, 430.0)])
  wait(10s)
  expect reading(tab, "Tilt") > 3
  tab.pointer_up()
  wait(12s)
  expect gauge(tab, "Tilt") == "0°"
}
