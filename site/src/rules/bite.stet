// Takes a round bite out of a shape, and leaves every point outside the bite exactly where it was.
//
// The outlines are cut into the runs that lie outside the circle. Then the end of each run is
// joined to the start of the next one round the circle, by an arc.
import math { tau }
import ./line { Line }
import ./plane { Point, distance, distance_to_segment, heading }
import ./shape { Ring, bulk_of, covers }

pub data Disc { center: Point, radius: F64 }

const arc_step = tau / 24.0

// An arc is made of straight edges, which pass a little inside its circle. The brush has to reach
// deeper than that, or one that's held still would shave the same arc for ever.
const least_reach = 0.96

// What's left of the shape, or none if the disc doesn't reach it.
pub fn bite(rings: [Ring], brush: Disc) -> List<Ring>? {
  // Each edge that the brush doesn't reach is still an edge, with exactly the same ends.
  claim if result is some(left) {
    every ring in rings {
      every (from, to) in edges_of(ring) {
        if brush.spares(from, to) { has_edge(left, from, to) }
      }
    }
  }

  edges = rings.flat_map(edges_of)
  is_reached = covers(rings, brush.center)
    or edges.any(((from, to)) => brush.distance_to(from, to) < brush.radius * least_reach)
  if not is_reached { return none }

  disc = try clear_of(edges, brush)
  var whole = List<Ring>(), runs = List<Line>()
  for i, ring in rings {
    invariant every done in rings[..i] {
      every (from, to) in edges_of(done) {
        if brush.spares(from, to) { has_edge(whole, from, to) or has_step(runs, from, to) }
      }
    }

    cut = runs_outside(ring, disc)
    if cut.is_empty() and not ring.all(spot => disc.holds(spot)) { whole.push(ring) }
    runs.append(cut)
  }

  if runs.is_empty() and covers(rings, disc.at(0.0)) {
    whole.push([disc.at(tau)] + disc.arc(tau, tau))
  }

  whole + try joined(runs, disc)
}

// The proof that a shrunken disc reaches no further needs a radius of an ordinary size.
pub spec fn Disc.spares(self, from: Point, to: Point) -> Bool {
  0.0 <= @radius <= 1e9 and @is_clear_of(from, to)
}

spec fn Disc.is_clear_of(self, from: Point, to: Point) -> Bool {
  not @holds(from) and not @holds(to) and @distance_to(from, to) >= @radius
}

pub spec fn has_edge(rings: [Ring], from: Point, to: Point) -> Bool {
  any ring in rings {
    steps(ring, from, to)
      or (ring.size > 0 and identical(ring[ring.size - 1], from) and identical(ring[0], to))
  }
}

spec fn has_step(lines: [Line], from: Point, to: Point) -> Bool {
  any line in lines { steps(line, from, to) }
}

spec fn steps(line: [Point], from: Point, to: Point) -> Bool {
  any i in 1..line.size { identical(line[i - 1], from) and identical(line[i], to) }
}

// Sorts outlines into separate pieces of ice, the largest first. Each has its own holes.
pub fn pieces_of(rings: [Ring]) -> List<List<Ring>> {
  claim every ring in rings {
    if is_placed(rings, ring) { is_in_piece(result, ring) }
  }

  var pieces =
    rings.filter(each => area_of(each) > 0.0).sorted_by(area_of).map(ring => [ring].list())
  spec outlines = pieces

  // An island can lie in another piece's hole, so a hole belongs to the smallest outline round it.
  holes = rings.filter(each => area_of(each) < 0.0)
  for i, hole in holes {
    invariant pieces.size == outlines.size and every j in 0..pieces.size {
      pieces[j].size > 0 and identical(pieces[j][..1], outlines[j])
    }

    invariant every done in holes[..i] {
      if any outline in outlines { covers(outline, done[0]) } { is_in_piece(pieces, done) }
    }

    owner = pieces.find_where(piece => covers(piece[..1], hole[0])) else continue
    pieces[owner].push(hole)
  }

  pieces.sorted_by(piece => -bulk_of(piece).area)
}

// An outline round some ice, or a hole in one. Any other ring has no ice to lose.
pub spec fn is_placed(rings: [Ring], ring: Ring) -> Bool {
  area_of(ring) > 0.0
    or (area_of(ring) < 0.0
      and ring.size > 0
      and any outline in rings { area_of(outline) > 0.0 and covers([outline], ring[0]) })
}

pub spec fn is_in_piece(pieces: [List<Ring>], ring: Ring) -> Bool {
  any piece in pieces {
    any each in piece { identical(each, ring) }
  }
}

fn area_of(ring: Ring) -> F64 { bulk_of([ring]).area }

pub fn edges_of(ring: Ring) -> List<(Point, Point)> {
  claim result.size == ring.size
  claim every i in 0..ring.size {
    identical(result[i], (ring[i], if i + 1 < ring.size { ring[i + 1] } else { ring[0] }))
  }

  List.filled_by(ring.size, i => (ring[i], ring[(i + 1) % ring.size]))
}

fn Disc.holds(self, spot: Point) -> Bool { distance(@center, spot) < @radius }
fn Disc.distance_to(self, from: Point, to: Point) -> F64 { distance_to_segment(@center, from, to) }
fn Disc.at(self, angle: F64) -> Point { @center + heading(angle) * @radius }
fn Disc.angle_of(self, spot: Point) -> F64 { (spot.y - @center.y).atan2(spot.x - @center.x) }

// The points between the ends of an arc, which runs counterclockwise as a hole does.
fn Disc.arc(self, start: F64, sweep: F64) -> Line {
  steps = (sweep / arc_step).ceil().to_int_clamped(1, 100)
  List.filled_by(steps - 1, i => @at(start - sweep * F64(i + 1) / F64(steps)))
}

// Where the line through two points goes into the circle, and where it comes out.
fn Disc.crossings(self, from: Point, to: Point) -> (Point, Point) {
  along = (to - from).normalize_or_zero()
  nearest = from + along * (@center - from).dot(along)
  half_chord = max(@radius * @radius - (nearest - @center).length_squared(), 0.0).sqrt()
  (nearest - along * half_chord, nearest + along * half_chord)
}

// If the circle just touched a corner or an edge, rounding would decide whether they crossed. So
// the disc is shrunk by a hair until it doesn't.
fn clear_of(edges: [(Point, Point)], brush: Disc) -> Disc? {
  claim if result is some(disc) and 0.0 <= brush.radius <= 1e9 {
    identical(disc.center, brush.center) and disc.radius <= brush.radius
  }

  for i in 0..10 {
    disc = Disc { ..brush, radius: brush.radius * (1.0 - 0.002 * F64(i)) }
    hair = disc.radius * 1e-6
    is_touched = edges.any(((from, to)) => {
      distance(disc.center, from).is_near(disc.radius, hair)
        or disc.distance_to(from, to).is_near(disc.radius, hair)
    })

    if not is_touched { return disc }
  }

  none
}

// Each run begins where the ring leaves the disc, and ends where it next enters.
fn runs_outside(ring: Ring, disc: Disc) -> List<Line> {
  claim result.is_empty() or every (from, to) in edges_of(ring) {
    if disc.is_clear_of(from, to) { has_step(result, from, to) }
  }

  var runs = List<Line>(), run = Line()
  for i, (from, to) in edges_of(ring) {
    // An edge is only in a run once its second end is, so the latest edge waits for the next turn,
    // and the closing edge waits for the two ends to be joined.
    invariant every j in 0..i - 1 {
      if disc.is_clear_of(ring[j], ring[j + 1]) {
        has_step(runs, ring[j], ring[j + 1]) or steps(run, ring[j], ring[j + 1])
      }
    }

    invariant if i > 0 and disc.is_clear_of(ring[i - 1], ring[i % ring.size]) {
      run.size > 0 and identical(run[run.size - 1], ring[i - 1])
    }

    invariant if i == 0 {
      runs.is_empty() and run.is_empty()
    } else if not disc.holds(ring[0]) {
      if runs.is_empty() {
        run.size > 0 and identical(run[0], ring[0])
      } else {
        runs[0].size > 0 and identical(runs[0][0], ring[0])
      }
    }

    if not disc.holds(from) { run.push(from) }
    if disc.distance_to(from, to) >= disc.radius { continue }

    (entry, exit) = disc.crossings(from, to)
    if not disc.holds(from) { runs.push(replace(edit run, []) + [entry]) }
    if not disc.holds(to) { run.push(exit) }
  }

  // The ring's own start may have fallen in the middle of a run.
  if not runs.is_empty() { runs.push(run + runs.remove(0)) }
  runs
}

// It's none if the runs don't pair up, which takes an outline that crosses itself.
fn joined(runs: [Line], disc: Disc) -> List<Ring>? {
  claim if result is some(closed) {
    every run in runs {
      every k in 1..run.size { has_step(closed, run[k - 1], run[k]) }
    }
  }

  var rings = List<Ring>(), is_used = List.filled(runs.size, false)
  for first in 0..runs.size {
    if is_used[first] { continue }
    var ring = Ring(), at = first
    while not is_used[at] {
      invariant every i in 0..runs.size {
        if is_used[i] {
          every k in 1..runs[i].size {
            has_step(rings, runs[i][k - 1], runs[i][k]) or steps(ring, runs[i][k - 1], runs[i][k])
          }
        }
      }

      is_used[at] = true
      end = disc.angle_of(try runs[at].last())
      sweeps = runs.map(run => (end - disc.angle_of(run[0])).floor_mod(tau))
      sweep = try sweeps.min()
      ring.extend(runs[at])
      ring.append(disc.arc(end, sweep))
      at = try sweeps.find(sweep)
    }

    if at != first { return none }
    rings.push(ring)
  }

  rings
}
