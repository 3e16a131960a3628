// Shapes and slow, plain measurements that several files' tests share.
import random
import ./buoyancy { as_drawn }
import ./camera { Camera }
import ./floe { Floe }
import ./line { Line }
import ./pen { is_on }
import ./plane { Point, heading, point }
import ./samples { Sample }
import ./shape { Ring }
import ./sketch { Sketch }
import ./tip { Tip }

pub fn path(corners: [(F64, F64)]) -> List<Point> { corners.map(((x, y)) => point(x, y)) }

pub fn block(left: F64, top: F64, right: F64, bottom: F64) -> Ring {
  path([(left, top), (right, top), (right, bottom), (left, bottom)])
}

pub fn raft() -> Floe { Floe([block(-300.0, -20.0, 300.0, 180.0)], as_drawn) }

// Whether any two edges of the outlines pass through each other.
pub fn has_crossing(rings: [Ring]) -> Bool {
  edges =
    rings.flat_map(ring => List.filled_by(ring.size, i => (ring[i], ring[(i + 1) % ring.size])))
  edges.any(((a, b)) => edges.any(((c, d)) => straddles(a, b, c, d) and straddles(c, d, a, b)))
}

fn straddles(a: Point, b: Point, c: Point, d: Point) -> Bool {
  (b - a).cross(c - a) * (b - a).cross(d - a) < -1e-9
}

// Generated numbers as a wandering stroke, which may dip under the water.
pub fn scribble(steps: [(u8, u8)]) -> List<Point> {
  steps.map(((x, y)) => point(F64(x) - 128.0, 20.0 - F64(y)))
}

// A curve as a hand draws it, with a point at every few pixels.
pub fn freehand(edit rng: random.Rng) -> List<Point> {
  var spot = point(rng.float() * 900.0 - 450.0, rng.float() * -400.0), angle = rng.float() * 6.3
  var line = List<Point>()
  turn = (rng.float() - 0.5) * 0.12
  for _ in 0..30 + rng.below(100) {
    line.push(spot.map(along => along.round()))
    angle += turn + (rng.float() - 0.5) * 0.2
    spot += heading(angle) * 3.0
  }

  line
}

pub fn tip_of(sample: Sample) -> Tip { sample.sketch().tip else panic("a sample has a tip") }

pub fn is_ice(sketch: Sketch, x: F64, y: F64) -> Bool { is_on(sketch.tip, [point(x, y)]) }

pub fn hut() -> Line {
  path([(0.0, 0.0), (0.0, -100.0), (200.0, -100.0), (200.0, 0.0)])
}

// These take pixels of a 1280 by 800 window, where the sea is at about 548.
pub fn on_screen(pixels: [(Int, Int)]) -> Line {
  camera = Camera.for_drawing(point(1280.0, 730.0))
  pixels.map(((x, y)) => camera.to_world(point(F64(x), F64(y))))
}

pub fn every_order(strokes: [Line]) -> List<List<Line>> {
  first = strokes.first() else return [[]]
  every_order(strokes[1..])
    .flat_map(rest => List.filled_by(strokes.size, at => rest[..at] + [first] + rest[at..]))
}

// Draws the strokes in every order.
pub fn expect_ice(strokes: [Line], ice: [(Int, Int)] = [], sky: [(Int, Int)] = []) {
  for order in every_order(strokes) {
    sketch = Sketch.of(order)
    for spot in on_screen(ice) { expect is_ice(sketch, spot.x, spot.y) }
    for spot in on_screen(sky) { expect not is_ice(sketch, spot.x, spot.y) }
  }
}

pub fn walls() -> Line { on_screen([(540, 560), (540, 400), (740, 400), (740, 560)]) }
pub fn lone_hill() -> Line { on_screen([(500, 450), (640, 330), (780, 450)]) }

// A number from `low` up to `high`.
pub fn between(edit rng: random.Rng, low: F64, high: F64) -> F64 {
  low + rng.float() * (high - low)
}

// A stroke of two to four corners, which may be closed. They're spread widely enough that some
// strokes meet, some nearly do, and some are alone, and coarsely enough that there are ties.
pub data Doodle { place: (u8, u8), corners: [(u8, u8); 4], kind: u8 }

pub fn Doodle.line(self) -> Line {
  origin = point(F64(@place.0 % 32), F64(-Int(@place.1 % 32))) * 10.0
  line = @corners[..2 + Int(@kind % 3)].map(
    ((x, y)) => origin + point(F64(x % 16), F64(y % 16) - 10.0) * 10.0
  )
  if @kind % 2 == 0 { line } else { line + [line[0]] }
}

// Any canvas from a small phone's up to a large monitor's, however wide or tall.
pub fn screen_of(width: u8, height: u8) -> Point {
  point(280.0 + F64(width) * 14.0, 220.0 + F64(height) * F64(height) / 32.0)
}
