// Takes a round bite out of a shape, and leaves every point outside the bite exactly where it was.
//
// The outlines are cut into the runs that lie outside the circle. Then the end of each run is
// joined to the start of the next one round the circle, by an arc.
import math { tau }
import ./line { Line }
import ./plane { Point, distance, distance_to_segment, heading }
import ./shape { Ring, bulk_of, covers }

pub data Disc { center: Point, radius: F64 }

const arc_step = tau / 24.0

// An arc is made of straight edges, which pass a little inside its circle. The brush has to reach
// deeper than that, or one that's held still would shave the same arc for ever.
const least_reach = 0.96

// What's left of the shape, or none if the disc doesn't reach it.
pub fn bite(rings: [Ring], brush: Disc) -> List<Ring>? {
  edges = rings.flat_map(edges_of)
  is_reached = covers(rings, brush.center)
    or edges.any(((from, to)) => brush.distance_to(from, to) < brush.radius * least_reach)
  if not is_reached { return none }

  disc = try clear_of(edges, brush)
  var whole = List<Ring>(), runs = List<Line>()
  for ring in rings {
    cut = runs_outside(ring, disc)
    if cut.is_empty() and not ring.any(spot => disc.holds(spot)) { whole.push(ring) }
    runs.append(cut)
  }

  if runs.is_empty() and covers(rings, disc.at(0.0)) {
    whole.push([disc.at(tau)] + disc.arc(tau, tau))
  }

  whole + try joined(runs, disc)
}

// Sorts outlines into separate pieces of ice, the largest first. Each has its own holes.
pub fn pieces_of(rings: [Ring]) -> List<List<Ring>> {
  var pieces = List<List<Ring>>()
  for ring in rings.filter(each => area_of(each) > 0.0).sorted_by(area_of) { pieces.push([ring]) }

  // An island can lie in another piece's hole, so a hole belongs to the smallest outline round it.
  for hole in rings.filter(each => area_of(each) < 0.0) {
    owner = pieces.find_where(piece => covers(piece[..1], hole[0])) else continue
    pieces[owner].push(hole)
  }

  pieces.sorted_by(piece => -bulk_of(piece).area)
}

fn area_of(ring: Ring) -> F64 { bulk_of([ring]).area }

fn edges_of(ring: Ring) -> List<(Point, Point)> {
  List.filled_by(ring.size, i => (ring[i], ring[(i + 1) % ring.size]))
}

fn Disc.holds(self, spot: Point) -> Bool { distance(@center, spot) < @radius }
fn Disc.distance_to(self, from: Point, to: Point) -> F64 { distance_to_segment(@center, from, to) }
fn Disc.at(self, angle: F64) -> Point { @center + heading(angle) * @radius }
fn Disc.angle_of(self, spot: Point) -> F64 { (spot.y - @center.y).atan2(spot.x - @center.x) }

// The points between the ends of an arc, which runs counterclockwise as a hole does.
fn Disc.arc(self, start: F64, sweep: F64) -> Line {
  steps = (sweep / arc_step).ceil().to_int_clamped(1, 100)
  List.filled_by(steps - 1, i => @at(start - sweep * F64(i + 1) / F64(steps)))
}

// Where the line through two points goes into the circle, and where it comes out.
fn Disc.crossings(self, from: Point, to: Point) -> (Point, Point) {
  along = (to - from).normalize_or_zero()
  nearest = from + along * (@center - from).dot(along)
  half_chord = max(@radius * @radius - (nearest - @center).length_squared(), 0.0).sqrt()
  (nearest - along * half_chord, nearest + along * half_chord)
}

// If the circle just touched a corner or an edge, rounding would decide whether they crossed. So
// the disc is shrunk by a hair until it doesn't.
fn clear_of(edges: [(Point, Point)], brush: Disc) -> Disc? {
  for i in 0..10 {
    disc = Disc { ..brush, radius: brush.radius * (1.0 - 0.002 * F64(i)) }
    hair = disc.radius * 1e-6
    is_touched = edges.any(((from, to)) => {
      distance(disc.center, from).is_near(disc.radius, hair)
        or disc.distance_to(from, to).is_near(disc.radius, hair)
    })

    if not is_touched { return disc }
  }

  none
}

// Each run begins where the ring leaves the disc, and ends where it next enters.
fn runs_outside(ring: Ring, disc: Disc) -> List<Line> {
  var runs = List<Line>(), run = Line()
  for (from, to) in edges_of(ring) {
    if not disc.holds(from) { run.push(from) }
    if disc.distance_to(from, to) >= disc.radius { continue }

    (entry, exit) = disc.crossings(from, to)
    if not disc.holds(from) { runs.push(replace(edit run, []) + [entry]) }
    if not disc.holds(to) { run.push(exit) }
  }

  // The ring's own start may have fallen in the middle of a run.
  if not runs.is_empty() { runs.push(run + runs.remove(0)) }
  runs
}

// It's none if the runs don't pair up, which takes an outline that crosses itself.
fn joined(runs: [Line], disc: Disc) -> List<Ring>? {
  var rings = List<Ring>(), is_used = List.filled(runs.size, false)
  for first in 0..runs.size {
    if is_used[first] { continue }
    var ring = Ring(), at = first
    while not is_used[at] {
      is_used[at] = true
      end = disc.angle_of(try runs[at].last())
      sweeps = runs.map(run => (end - disc.angle_of(run[0])).floor_mod(tau))
      sweep = try sweeps.min()
      ring.extend(runs[at])
      ring.append(disc.arc(end, sweep))
      at = try sweeps.find(sweep)
    }

    if at != first { return none }
    rings.push(ring)
  }

  rings
}
