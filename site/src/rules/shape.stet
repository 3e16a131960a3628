// Flat shapes, and how much there is of them.
import ./plane { Point, point }
import ./textbook { Edge, area, centroid, edges_of, moment, twice_area }

// A closed outline, whose last point joins its first. It runs clockwise round ice, and the other
// way round a hole, so that a hole's area is negative.
pub type Ring = List<Point>

// An area and the middle of it. All ice is equally dense, so that's also a weight and where it
// acts.
pub data Bulk { area: F64, center: Point }

// Adds up a shape an edge at a time, as the triangles that its edges make with the origin.
pub type Tally { doubled_area: F64 = 0.0, moment_x: F64 = 0.0, moment_y: F64 = 0.0 }

pub fn Tally.new() -> Tally { Tally {} }

pub spec fn Tally.has_added(self, edges: [Edge]) -> Bool {
  identical(@doubled_area, twice_area(edges))
    and identical(@moment_x, moment(edges).x)
    and identical(@moment_y, moment(edges).y)
}

pub fn Tally.add_edge(edit self, from: Point, to: Point) {
  doubled = from.cross(to)
  @doubled_area += doubled
  @moment_x += (from.x + to.x) * doubled
  @moment_y += (from.y + to.y) * doubled
}

pub fn Tally.bulk(self) -> Bulk {
  if @doubled_area == 0.0 { return Bulk { area: 0.0, center: point(0.0, 0.0) } }
  Bulk { area: @doubled_area / 2.0, center: point(@moment_x, @moment_y) / (3.0 * @doubled_area) }
}

pub fn bulk_of(rings: [Ring]) -> Bulk {
  spec edges = rings.flat_map(ring => edges_of(ring))
  claim identical(result.area, area(edges)) and identical(result.center, centroid(edges))

  var tally = Tally()
  for i, ring in rings {
    var from = ring.last() else continue
    for j, to in ring {
      invariant tally.has_added(rings[..i].flat_map(each => edges_of(each)) + edges_of(ring)[..j])
      invariant identical(from, ring[if j == 0 { ring.size - 1 } else { j - 1 }])

      tally.add_edge(from, to)
      from = to
    }
  }

  tally.bulk()
}

// How hard the shape is to spin about `pivot`, which is its polar moment of area.
pub fn inertia_of(rings: [Ring], pivot: Point) -> F64 {
  var total = 0.0
  for ring in rings {
    var from = (ring.last() else continue) - pivot
    for corner in ring {
      to = corner - pivot
      total += from.cross(to) * (from.dot(from) + from.dot(to) + to.dot(to))
      from = to
    }
  }

  total / 12.0
}

// A ray from a point that's inside crosses the outlines an odd number of times.
pub fn covers(rings: [Ring], target: Point) -> Bool {
  var is_inside = false
  for ring in rings {
    var from = ring.last() else continue
    for to in ring {
      if (from.y > target.y) != (to.y > target.y) {
        crossing = from.mix(to, (target.y - from.y) / (to.y - from.y))
        if crossing.x > target.x { is_inside = not is_inside }
      }

      from = to
    }
  }

  is_inside
}
