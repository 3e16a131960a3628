import ./helpers { path, screen_of }
import ./sketch { Sketch }

test "what's framed is on the screen, below the heading" (
  width: u8,
  height: u8,
  left: i8,
  is_phone: Bool,
) {
  screen = if is_phone { point(390.0, 600.0) } else { point(1280.0, 700.0) }
  low = point(F64(left) * 10.0, -300.0)
  subject = Bounds { low, high: low + point(F64(width) + 1.0, F64(height) + 1.0) * 10.0 }
  camera = Camera.framing(subject, screen)
  expect camera.shows(subject, screen) and camera.to_screen(low).y >= room_for_heading - 1e-6
  expect (camera.to_world(camera.to_screen(low)) - low).length() < 1e-6
}

test "a drawing from a wide window doesn't all show in a narrow one" {
  subject = Bounds { low: point(-500.0, -100.0), high: point(500.0, 0.0) }
  (wide, narrow) = (point(1280.0, 700.0), point(390.0, 700.0))
  expect Camera.for_drawing(wide).shows(subject, wide)
  expect not Camera.for_drawing(narrow).shows(subject, narrow)
}

test "a drawing, and the sea under it, show in any window" (
  size: (u8, u8),
  corners: [(i8, u8); 2],
) {
  screen = screen_of(size.0, size.1)
  line = corners.map(((x, y)) => point(F64(x) * 12.0, -F64(y) * 6.0))
  camera = Camera.for_sketch([line], screen)
  expect camera.shows(Bounds.around(line), screen)
  expect 0.0 < camera.to_screen(point(0.0, 0.0)).y < screen.y - 10.0
}

test "a drawing that's sunk to any depth, and the sky over it, show in any window" (
  size: (u8, u8),
  corners: [(i8, i8); 2],
) {
  screen = screen_of(size.0, size.1)
  line = corners.map(((x, y)) => point(F64(x), F64(y)) * 15.0)
  camera = Camera.for_sketch([line], screen)
  expect camera.shows(Bounds.around(line), screen)
  expect 10.0 < camera.to_screen(point(0.0, 0.0)).y < screen.y - 10.0
}

test "a drawing that's sunk off the bottom of the canvas is followed at the same scale" {
  screen = point(1280.0, 730.0)
  usual = Camera.for_drawing(screen)
  expect Camera.for_sketch([path([(0.0, -100.0), (0.0, 160.0)])], screen) == usual
  deeper = Camera.for_sketch([path([(0.0, -100.0), (0.0, 300.0)])], screen)
  expect deeper.zoom == usual.zoom and deeper.origin.y < usual.origin.y
}

test "a first stroke stays where it's drawn, even in the corners of any window" (size: (u8, u8)) {
  screen = screen_of(size.0, size.1)
  camera = Camera.for_sketch([], screen)
  stroke = path([(0.0, 0.0), (screen.x, 0.0)]).map(pixel => camera.to_world(pixel))
  var sketch = Sketch()
  sketch.add_stroke(stroke)
  expect sketch.lines[0].size == 2
  for i, spot in sketch.lines[0] { expect (spot - stroke[i]).length() < 1e-6 }
}

test "a camera that hurries shows a subject that has swung round, and only moves if it must" (
  size: (u8, u8),
  length: u8,
  width: u8,
) {
  screen = screen_of(size.0, size.1)
  half = point(F64(length) * 20.0 + 10.0, F64(width) + 10.0)
  lying = Bounds { low: -half, high: half }
  standing = Bounds { low: -point(half.y, half.x), high: point(half.y, half.x) }
  goal = Camera.around(lying.joined(standing), screen)
  var camera = Camera.around(lying, screen)
  camera.hurry_toward(goal, lying, screen)
  expect camera == Camera.around(lying, screen)
  camera.hurry_toward(goal, standing, screen)
  expect camera.shows(standing, screen)
}
