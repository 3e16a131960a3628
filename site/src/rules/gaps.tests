// Which gaps between strokes are closed.
import ./camera { Camera }
import ./helpers { expect_ice, hut, is_ice, lone_hill, on_screen, path, screen_of, walls }
import ./plane { point }
import ./shape { covers }
import ./sketch { Sketch }

test "three strokes that nearly meet make one shape" {
  wall = path([(0.0, -8.0), (0.0, -100.0)])
  roof = path([(15.0, -105.0), (190.0, -105.0)])
  other_wall = path([(200.0, -92.0), (200.0, -12.0)])
  expect not is_ice(Sketch.of([wall, roof]), 100.0, -50.0)
  expect is_ice(Sketch.of([wall, roof, other_wall]), 100.0, -50.0)
}

test "a beam is held across a fingertip's gap, and any higher it stands alone" {
  expect_ice([walls(), on_screen([(480, 378), (800, 378)])], ice: [(790, 378)], sky: [(510, 480)])
  expect_ice([walls(), on_screen([(480, 374), (800, 374)])], ice: [(510, 480), (770, 480)])
}

test "two ears that meet each other are both held across a gap" {
  ears = [on_screen([(640, 385), (560, 300)]), on_screen([(640, 385), (800, 300)])]
  expect_ice(ears + [walls()], ice: [(640, 392)], sky: [(600, 375), (770, 480)])
}

test "a gap between two towers is left open, since neither needs the other" {
  tower = on_screen([(900, 560), (900, 450), (755, 420), (900, 390), (980, 390), (980, 560)])
  expect_ice([walls(), tower], ice: [(940, 480)], sky: [(747, 420), (820, 500)])
}

test "a gap between a stroke and its own hill's fill is closed" {
  handle = on_screen([(710, 390), (880, 390), (880, 490), (795, 490)])
  expect_ice([lone_hill(), handle], ice: [(830, 440)], sky: [(830, 520)])
}

test "on any canvas, a gap of up to ten pixels at the end of a stroke is closed" (
  size: (u8, u8),
  narrower_by: u8,
  is_to_side: Bool,
) {
  camera = Camera.for_sketch([], screen_of(size.0, size.1))
  gap = 10.0 - F64(narrower_by % 20) / 2.0

  // The roof stops short of the other wall's top, or of its side. These are pixels from the origin.
  roof = path([(-50.0, 0.0), (-50.0, -80.0), (50.0 - gap, -80.0)])
  wall = path([(50.0, 0.0), (50.0, if is_to_side { -140.0 } else { -80.0 })])
  sketch = Sketch.of([roof, wall].map(line => line.map(pixel => pixel / camera.zoom)))
  tip = sketch.tip else panic("it's above the water")
  for across in [-30.0, 0.0, 50.0 - gap / 2.0] {
    expect covers([tip.points], point(across, -40.0) / camera.zoom)
  }
}

test "on any canvas, a gap of up to ten pixels from a stroke's end to its own side is closed" (
  size: (u8, u8),
  narrower_by: u8,
  is_reversed: Bool,
) {
  camera = Camera.for_sketch([], screen_of(size.0, size.1))
  gap = 10.0 - F64(narrower_by % 20) / 2.0
  hut = path([(-30.0, 0.0), (-30.0, -60.0), (30.0, -60.0), (30.0, 0.0)])
  var flag = path([(0.0, -60.0), (0.0, -300.0), (150.0, -250.0), (gap, -200.0)])
  if is_reversed { flag.reverse() }
  sketch = Sketch.of([hut, flag].map(line => line.map(pixel => pixel / camera.zoom)))
  tip = sketch.tip else panic("it's above the water")
  expect covers([tip.points], point(60.0, -250.0) / camera.zoom)
  expect not covers([tip.points], point(60.0, -150.0) / camera.zoom)
}
