// Archimedes' principle, for a flat shape of solid ice.
import json { Json }
import ./plane { Point, at_surface, heading, point }
import ./shape { Bulk, Ring, Tally, bulk_of }
import ./textbook { area, arm, centroid, edges_of, placed, wet_edges }

// Ice weighs this much of what the same bulk of seawater does, so this much of a berg is submerged.
pub const ice_density = 0.9

// Where the sea's surface lies on a shape. Once the shape has been turned about its own origin by
// `tilt` radians, the surface is at y = `level`.
pub data Waterline { tilt: F64, level: F64 }
pub Waterline is Json

// The waterline that a tip is drawn on.
pub const as_drawn = Waterline { tilt: 0.0, level: 0.0 }

// Where a point of the shape is once the shape lies at this waterline. Its y is then its depth.
pub fn Waterline.place(self, spot: Point) -> Point {
  spot.rotate(heading(@tilt)) - point(0.0, @level)
}

// The water that the shape pushes aside. Its center is placed as `Waterline.place` would place it.
pub fn displaced(rings: [Ring], waterline: Waterline) -> Bulk {
  spec tilt = waterline.tilt
  spec level = waterline.level
  spec wet = rings.flat_map(ring => wet_edges(edges_of(ring), tilt, level))
  claim identical(result.area, area(wet)) and identical(result.center, centroid(wet))

  turn = heading(waterline.tilt)
  lift = point(0.0, waterline.level)

  // The edges that would close the wet part lie along the surface, in line with the origin. They
  // add nothing to the tally, so they needn't be found.
  var tally = Tally()
  for i, ring in rings {
    var from = (ring.last() else continue).rotate(turn) - lift
    for j, corner in ring {
      invariant tally.has_added(
        rings[..i].flat_map(each => wet_edges(edges_of(each), tilt, level))
          + wet_edges(edges_of(ring)[..j], tilt, level)
      )
      invariant identical(
        from,
        placed(ring[if j == 0 { ring.size - 1 } else { j - 1 }], tilt, level),
      )

      to = corner.rotate(turn) - lift
      match (from.y > 0.0, to.y > 0.0) {
        (true, true) => tally.add_edge(from, to)
        (true, false) => tally.add_edge(from, at_surface(from, to))
        (false, true) => tally.add_edge(at_surface(from, to), to)
        (false, false) => {}
      }

      from = to
    }
  }

  tally.bulk()
}

// The waterline at which the shape displaces its own weight, if it's held at this tilt.
pub fn floating_at(rings: [Ring], tilt: F64) -> Waterline {
  weight = bulk_of(rings).area * ice_density
  reach = rings.flat_map(ring => ring.map(corner => corner.length())).max() else 0.0
  var too_high = -reach, too_low = reach
  for _ in 0..44 {
    level = (too_high + too_low) / 2.0
    if displaced(rings, Waterline { tilt, level }).area > weight {
      too_high = level
    } else {
      too_low = level
    }
  }

  Waterline { tilt, level: (too_high + too_low) / 2.0 }
}

// How far the weight acts to the right of the water's lift. If that's positive, the shape is being
// turned clockwise.
pub fn turning_arm(rings: [Ring], waterline: Waterline) -> F64 {
  claim if rings.size == 1 {
    identical(result, arm(rings[0], waterline.tilt, waterline.level))
  }

  waterline.place(bulk_of(rings).center).x - displaced(rings, waterline).center.x
}

// Whether the water turns the shape back toward this tilt from a degree to each side. Then there's
// a place within that degree where it would stay.
pub fn is_steady_at(rings: [Ring], tilt: F64) -> Bool {
  turning_arm(rings, floating_at(rings, tilt - 1.0.to_radians())) > 0.0
    and turning_arm(rings, floating_at(rings, tilt + 1.0.to_radians())) < 0.0
}
