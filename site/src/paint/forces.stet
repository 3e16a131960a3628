// The two forces that decide how a berg lies.
import browser
import ../rules/buoyancy { ice_density }
import ../rules/floe { Floe }
import ../rules/plane { Point, point }
import ./easel { Easel }

// The arrow for the berg's weight is this many pixels long, and the lift's is to the same scale.
const weight_length = 84.0

pub fn paint_forces(easel: Easel, floe: Floe) {
  lift = floe.lift()
  lift_length = weight_length * lift.area / (floe.bulk.area * ice_density)
  if lift_length > 1.0 {
    paint_arrow(easel, lift.center, -lift_length, "Lift", "#ffffff")
  }

  paint_arrow(easel, floe.position, weight_length, "Weight", "#ffc24d")
}

// A positive `length` points down.
fn paint_arrow(easel: Easel, place: Point, length: F64, name: Str, color: Str) {
  tail = easel.camera.to_screen(place)
  head = tail + point(0.0, length)
  barb = -12.0 * length.sign()
  lines: List<List<Point>> = [
    [tail, head],
    [head + point(-9.0, barb), head, head + point(9.0, barb)],
  ]
  easel.stroke_lines(lines, "rgb(7 26 54 / 0.55)", 8.0)
  easel.stroke_lines(lines, color, 4.0)
  easel.pen.fill_style = color
  easel.fill_disc(tail, 6.0)
  easel.label(name, head - point(0.0, barb * 1.5), color)
}
