test "what's framed is on the screen, below the heading" (
  width: u8,
  height: u8,
  left: i8,
  is_phone: Bool,
) {
  screen = if is_phone { point(390.0, 600.0) } else { point(1280.0, 700.0) }
  low = point(F64(left) * 10.0, -300.0)
  subject = Bounds { low, high: low + point(F64(width) + 1.0, F64(height) + 1.0) * 10.0 }
  camera = Camera.framing(subject, screen)
  expect camera.shows(subject, screen) and camera.to_screen(low).y >= heading_height - 1e-6
  expect (camera.to_world(camera.to_screen(low)) - low).length() < 1e-6
}

test "a drawing from a wide window doesn't all show in a narrow one" {
  subject = Bounds { low: point(-500.0, -100.0), high: point(500.0, 0.0) }
  (wide, narrow) = (point(1280.0, 700.0), point(390.0, 700.0))
  expect Camera.for_drawing(wide).shows(subject, wide)
  expect not Camera.for_drawing(narrow).shows(subject, narrow)
}
