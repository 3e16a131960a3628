import math { tau }
import ./helpers { block }
import ./shape { covers }

test "a block floats with a tenth of its height showing" {
  expect floating_at([block(0.0, 0.0, 300.0, 100.0)], 0.0).level.is_near(10.0, 1e-6)
}

test "a tilted block is turned as the wall-sided formula of naval architecture says" {
  tilt = 0.02
  for width in [40.0, 70.0, 80.0, 300.0] {
    rings = [block(0.0, 0.0, width, 100.0)]
    metacentric_radius = width * width / (12.0 * 90.0)
    righting = tilt.sin() * (metacentric_radius * (1.0 + tilt.tan().powi(2) / 2.0) - 5.0)
    expect turning_arm(rings, floating_at(rings, tilt)).is_near(-righting, 1e-6)
  }
}

test "the displaced water matches a count of wet squares" (spokes: [u8; 9], turn: u8, level: i8) {
  star = List.filled_by(9, i => heading(tau * F64(i) / 9.0) * (20.0 + F64(spokes[i]) / 8.0))
  rings = [star, block(-6.0, -6.0, 8.0, 4.0).reversed()]
  waterline = Waterline { tilt: F64(turn) / 40.0, level: F64(level) / 10.0 }

  var wet = List<Point>()
  for row in -52..52 {
    for column in -52..52 {
      spot = point(F64(column) + 0.5, F64(row) + 0.5)
      if covers(rings, spot) and waterline.place(spot).y > 0.0 { wet.push(waterline.place(spot)) }
    }
  }

  // The count is only right to within half a square along each edge.
  found = displaced(rings, waterline)
  expect found.area.is_near(F64(wet.size), 55.0)
  expect found.center.x.is_near(wet.sum(spot => spot.x) / F64(wet.size), 1.0)
  expect found.center.y.is_near(wet.sum(spot => spot.y) / F64(wet.size), 1.0)
}
