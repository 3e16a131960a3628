// The textbook's formulas for a floating outline, which the claims hold the code to. None of this
// runs in the page. Don't share it with the code, or one slip would change both.
import ./plane { Point }

pub data Edge { from: Point, to: Point }

// Each corner is reached by one edge, and the first is reached from the last.
pub spec fn edges_of(corners: [Point]) -> [Edge] {
  range_list(0, corners.size)
    .map(i => Edge { from: corners[if i == 0 { corners.size - 1 } else { i - 1 }], to: corners[i] })
}

// The shoelace formula.
pub spec fn twice_area(edges: [Edge]) -> F64 {
  last = edges.last() else return 0.0
  twice_area(edges[..edges.size - 1]) + last.from.cross(last.to)
}

pub spec fn moment(edges: [Edge]) -> Point {
  last = edges.last() else return Point { x: 0.0, y: 0.0 }
  moment(edges[..edges.size - 1]) + (last.from + last.to) * last.from.cross(last.to)
}

pub spec fn area(edges: [Edge]) -> F64 {
  if twice_area(edges) == 0.0 { 0.0 } else { twice_area(edges) / 2.0 }
}

pub spec fn centroid(edges: [Edge]) -> Point {
  if twice_area(edges) == 0.0 {
    Point { x: 0.0, y: 0.0 }
  } else {
    moment(edges) / (3.0 * twice_area(edges))
  }
}

// Where a spot is, once it's been turned about the origin and lifted by `level`.
pub spec fn placed(spot: Point, tilt: F64, level: F64) -> Point {
  spot.rotate(Point { x: tilt.cos(), y: tilt.sin() }) - Point { x: 0.0, y: level }
}

// The part of an edge that's under the water, if there is one.
pub spec fn wet_part(edge: Edge) -> [Edge] {
  surface = Point { x: edge.from.mix(edge.to, edge.from.y / (edge.from.y - edge.to.y)).x, y: 0.0 }
  if not (edge.from.y > 0.0 or edge.to.y > 0.0) { return [] }
  [
    Edge {
      from: if edge.from.y > 0.0 { edge.from } else { surface },
      to: if edge.to.y > 0.0 { edge.to } else { surface },
    },
  ]
}

pub spec fn wet_edges(edges: [Edge], tilt: F64, level: F64) -> [Edge] {
  edges.flat_map(edge => wet_part(Edge {
    from: placed(edge.from, tilt, level),
    to: placed(edge.to, tilt, level),
  }))
}

// Archimedes' principle, for ice that's nine tenths as heavy as the sea, to one part in a million.
pub spec fn is_borne(outline: [Point], tilt: F64, level: F64) -> Bool {
  weight = area(edges_of(outline)) * 0.9
  lift = area(wet_edges(edges_of(outline), tilt, level))
  weight > 0.0 and (lift - weight).abs() <= weight * 1e-6
}

// How far the weight acts to the right of the lift, which turns the outline clockwise.
pub spec fn arm(outline: [Point], tilt: F64, level: F64) -> F64 {
  edges = edges_of(outline)
  placed(centroid(edges), tilt, level).x - centroid(wet_edges(edges, tilt, level)).x
}

pub spec fn size(outline: [Point]) -> F64 { area(edges_of(outline)).sqrt() }

pub spec fn is_turned_back(outline: [Point], tilt: F64, level: F64) -> Bool {
  if tilt > 0.0 { arm(outline, tilt, level) < 0.0 } else { arm(outline, tilt, level) > 0.0 }
}

// What the spec asks of an underside, whatever checks the code may make.
pub spec fn floats_as_drawn(outline: [Point]) -> Bool {
  is_borne(outline, 0.0, 0.0)
    and arm(outline, 0.0, 0.0).abs() <= size(outline) * 1e-6
    and every degrees in [0.25, -0.25, 1.0, -1.0, 2.0, -2.0, 4.0, -4.0, 6.0, -6.0] {
      any level: F64 {
        is_borne(outline, degrees.to_radians(), level)
          and is_turned_back(outline, degrees.to_radians(), level)
      }
    }
}
