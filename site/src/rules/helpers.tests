// Shapes and slow, plain measurements that several files' tests share.
import random
import ./buoyancy { as_drawn }
import ./floe { Floe }
import ./plane { Point, heading, point }
import ./samples { Sample }
import ./shape { Ring }
import ./tip { Tip }

pub fn path(corners: [(F64, F64)]) -> List<Point> { corners.map(((x, y)) => point(x, y)) }

pub fn block(left: F64, top: F64, right: F64, bottom: F64) -> Ring {
  path([(left, top), (right, top), (right, bottom), (left, bottom)])
}

pub fn raft() -> Floe { Floe([block(-300.0, -20.0, 300.0, 180.0)], as_drawn) }

// Whether any two edges of the outlines pass through each other.
pub fn has_crossing(rings: [Ring]) -> Bool {
  edges =
    rings.flat_map(ring => List.filled_by(ring.size, i => (ring[i], ring[(i + 1) % ring.size])))
  edges.any(((a, b)) => edges.any(((c, d)) => straddles(a, b, c, d) and straddles(c, d, a, b)))
}

fn straddles(a: Point, b: Point, c: Point, d: Point) -> Bool {
  (b - a).cross(c - a) * (b - a).cross(d - a) < -1e-9
}

// Generated numbers as a wandering stroke, which may dip under the water.
pub fn scribble(steps: [(u8, u8)]) -> List<Point> {
  steps.map(((x, y)) => point(F64(x) - 128.0, 20.0 - F64(y)))
}

// A curve as a hand draws it, with a point at every few pixels.
pub fn freehand(edit rng: random.Rng) -> List<Point> {
  var spot = point(rng.float() * 900.0 - 450.0, rng.float() * -400.0), angle = rng.float() * 6.3
  var line = List<Point>()
  turn = (rng.float() - 0.5) * 0.12
  for _ in 0..30 + rng.below(100) {
    line.push(spot.map(along => along.round()))
    angle += turn + (rng.float() - 0.5) * 0.2
    spot += heading(angle) * 3.0
  }

  line
}

pub fn tip_of(sample: Sample) -> Tip { sample.sketch().tip else panic("a sample has a tip") }
