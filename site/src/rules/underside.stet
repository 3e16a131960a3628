// Invents undersides. Nothing here is trusted, since verdict.stet has the last word on each one.
//
// An underside has a roof, which runs from the tip's feet out to a rim on each side, and a keel,
// which hangs from the rim. A wide one's roof rises into ledges that just reach the surface. They
// steady the berg as outriggers would, since a tilt lifts one of them out of the water.
import math { pi }
import random { Rng }
import ./buoyancy { ice_density }
import ./line { Line }
import ./plane { Point, point }
import ./shape { bulk_of }
import ./tip { Tip }

// `breadth` is how many times wider the underside is than its average depth. A narrow keel keeps to
// that even where the rim has to reach further.
pub data Design { breadth: F64, has_ledges: Bool, has_narrow_keel: Bool = false }

const keel_corners = 17

// A corner of the keel. `sag` is how far it hangs below the rim, compared with the others, and
// `share` runs from 0 at the left end to 1 at the right.
data Rib { x: F64, sag: F64, share: F64 }

// The outline from the tip's right foot round to its left one, without the feet themselves.
pub fn invent(tip: Tip, design: Design, edit rng: Rng) -> Line {
  above = bulk_of([tip.points])
  area = above.area * ice_density / (1.0 - ice_density)

  // However narrow the design, it has to reach out past both of the tip's feet.
  stance = max(tip.right_foot() - above.center.x, above.center.x - tip.left_foot())
  half_breadth = (area * design.breadth).sqrt() / 2.0
  reach = max(half_breadth, stance * (1.0 + design.breadth / 8.0))
  rim_depth = area / (2.0 * reach) * between(edit rng, 0.26, 0.36)

  left_rim = point(above.center.x - reach, rim_depth)
  right_rim = point(above.center.x + reach, rim_depth)
  right_roof = roof(tip.right_foot(), right_rim, design.has_ledges, edit rng)
  left_roof = roof(tip.left_foot(), left_rim, design.has_ledges, edit rng).reversed()
  whole_roof = left_roof + [point(tip.left_foot(), 0.0), point(tip.right_foot(), 0.0)] + right_roof
  ribs = if design.has_narrow_keel {
    // It has too little leverage to make up for a lopsided roof, unless it hangs off center.
    slab = bulk_of([whole_roof])
    middle = (area * above.center.x - slab.area * slab.center.x) / (area - slab.area)
    (right, left) = (middle + half_breadth, middle - half_breadth)
    [Rib { x: right, sag: 0.0, share: 1.0 }]
      + random_ribs(right, left, edit rng)
      + [Rib { x: left, sag: 0.0, share: 0.0 }]
  } else {
    random_ribs(right_rim.x, left_rim.x, edit rng)
  }

  // Both the area and its moment about the tip's center grow in step with how far each end of the
  // keel hangs. So three trial keels give two linear equations, for the right bulk and no lean.
  trials = [(0.0, 0.0), (1.0, 0.0), (0.0, 1.0)].map(hang => {
    bulk = bulk_of([keel(ribs, rim_depth, hang) + copy whole_roof])
    point(bulk.area, bulk.area * (bulk.center.x - above.center.x))
  })

  hang = solve(trials[1] - trials[0], trials[2] - trials[0], point(area, 0.0) - trials[0])
  right_roof + keel(ribs, rim_depth, (max(hang.0, 0.0), max(hang.1, 0.0))) + left_roof
}

// How much of `a` and of `b` add up to `total`.
fn solve(a: Point, b: Point, total: Point) -> (F64, F64) {
  (total.cross(b) / a.cross(b), a.cross(total) / a.cross(b))
}

fn between(edit rng: Rng, low: F64, high: F64) -> F64 { low + (high - low) * rng.float() }

// From a foot out to the rim. Each step is a share of the way there, and a share of the rim's
// depth.
fn roof(foot: F64, rim: Point, has_ledge: Bool, edit rng: Rng) -> Line {
  steps: List<(F64, F64)> = if has_ledge {
    [(0.1, 0.3), (0.26, 0.55), (0.4, 0.42), (0.52, 0.0), (0.86, 0.0), (0.95, 0.35)]
  } else {
    [(0.12, 0.22), (0.36, 0.3), (0.55, 0.55), (0.8, 0.62)]
  }

  var corners = Line()
  for (along, down) in steps {
    x = foot + (rim.x - foot) * (along + between(edit rng, -0.03, 0.03))
    corners.push(point(x, rim.y * down * between(edit rng, 0.6, 1.4)))
  }

  corners + [rim]
}

// A bowl with one deeper root somewhere, and a rough surface.
fn random_ribs(right: F64, left: F64, edit rng: Rng) -> List<Rib> {
  root = between(edit rng, 0.35, 0.65)
  root_size = between(edit rng, 0.25, 0.7)
  var ribs = List<Rib>()
  for i in reverse 1..=keel_corners {
    even_share = (F64(i) + between(edit rng, -0.35, 0.35)) / F64(keel_corners + 1)
    share = even_share - 0.08 * (2.0 * pi * even_share).sin()
    bowl = (pi * share).sin().pow(0.75)
    spike = root_size * max(1.0 - (share - root).abs() * 4.0, 0.0)
    sag = (bowl + spike) * between(edit rng, 0.87, 1.13)
    ribs.push(Rib { x: left + (right - left) * share, sag, share })
  }

  ribs
}

fn keel(ribs: [Rib], rim_depth: F64, hang: (F64, F64)) -> Line {
  ribs.map(rib => point(rib.x, rim_depth + rib.sag * (hang.0 + (hang.1 - hang.0) * rib.share)))
}
