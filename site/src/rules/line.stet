// Open lines, such as the strokes of a pen.
import ./plane { Bounds, Gap, Point, at_surface, distance, distance_to_segment, nearest_on_segment }

pub type Line = List<Point>

pub fn length_of(line: [Point]) -> F64 {
  var total = 0.0
  for i in 1..line.size { total += distance(line[i - 1], line[i]) }
  total
}

pub fn nearest_on(lines: [Line], target: Point) -> Point? {
  var nearest: Point? = none, least = F64.infinity()
  for line in lines {
    var from = line.first() else continue
    for to in line {
      spot = nearest_on_segment(target, from, to)
      if distance(spot, target) < least {
        nearest = spot
        least = distance(spot, target)
      }

      from = to
    }
  }

  nearest
}

// A gap this narrow is a crossing, but for rounding.
const hairline = 1e-9

// The shortest line from `lines` to `others`, if they come within `reach` of each other.
pub fn bridge_between(lines: [Line], others: [Line], reach: F64) -> Line? {
  candidates = segments_in(others, Bounds.around_all(lines).grown(reach))
  if candidates.is_empty() { return none }

  // A short run of a line is near little else, so few pairs of segments have to be looked at.
  var bridge: Line? = none, least = reach
  for run in segments_in(lines, Bounds.around_all(others).grown(reach)).chunks(12) {
    room = Bounds.around(run.flat_map(segment => [segment.from, segment.to])).grown(least)
    for other in candidates {
      if not room.meets(other.bounds) { continue }
      for segment in run {
        if not other.bounds.grown(least).meets(segment.bounds) { continue }
        gap = Gap.between(segment.from, segment.to, other.from, other.to)
        if gap.width() > least { continue }
        bridge = [gap.from, gap.to]
        least = gap.width()
        if least < hairline { return bridge }
      }
    }
  }

  bridge
}

// The gap from one segment to each segment of `lines` that's within `reach` of it.
pub fn gaps_along(from: Point, to: Point, lines: [Line], reach: F64) -> List<Gap> {
  segments_in(lines, Bounds.around([from, to]).grown(reach))
    .map(other => Gap.between(from, to, other.from, other.to))
    .filter(gap => gap.width() <= reach)
}

data Segment { from: Point, to: Point, bounds: Bounds }

fn segments_in(lines: [Line], room: Bounds) -> List<Segment> {
  var segments = List<Segment>()
  for line in lines {
    var from = line.first() else continue
    for to in line {
      bounds = Bounds { low: from.min(to), high: from.max(to) }
      if room.meets(bounds) { segments.push(Segment { from, to, bounds }) }
      from = to
    }
  }

  segments
}

// The stretches of a line that are out of the water, each cut where it meets the surface.
pub fn dry_parts(line: [Point]) -> List<Line> {
  // Each point that's out of the water is kept, in order, and any other is on the surface.
  claim identical(
    result.flat_map(part => part).filter(spot => spot.y < 0.0),
    line.filter(spot => spot.y < 0.0),
  )
  claim every part in result {
    part.size > 0 and every spot in part { spot.y <= 0.0 }
  }

  var parts = List<Line>(), part = Line()
  var from = line.first() else return parts
  for i, to in line {
    invariant identical(
      (parts.flat_map(each => each) + part).filter(spot => spot.y < 0.0),
      line[..i].filter(spot => spot.y < 0.0),
    )

    if (from.y < 0.0) != (to.y < 0.0) { part.push(at_surface(from, to)) }
    if to.y < 0.0 {
      part.push(to)
    } else if not part.is_empty() {
      parts.push(replace(edit part, []))
    }

    from = to
  }

  if not part.is_empty() { parts.push(part) }
  parts
}

// Leaves out the points that the line doesn't need in order to stay within `tolerance` of itself.
// This is Douglas and Peucker's method, and it always keeps both ends.
pub fn simplified(line: [Point], tolerance: F64) -> Line {
  // It invents no point, and strays from none.
  claim every spot in result {
    any drawn in line { identical(drawn, spot) }
  }

  claim every drawn in line { passes_near(result, drawn, tolerance) }

  if line.size <= 2 { return line.list() }
  var kept: Line = [line[0]], from = 0
  var targets: List<Int> = [line.size - 1]
  while targets.last() is some(to) {
    invariant 0 <= from < line.size and kept.size > 0 and identical(kept[kept.size - 1], line[from])
    invariant if targets.is_empty() { from == line.size - 1 } else { targets[0] == line.size - 1 }

    invariant every i in 0..from + 1 { passes_near(kept, line[i], tolerance) }

    if farthest_between(line, from, to, tolerance) is some(corner) {
      targets.push(corner)
    } else {
      kept.push(line[to])
      from = to
      _ = targets.pop()
    }
  }

  kept
}

spec fn passes_near(line: [Point], spot: Point, tolerance: F64) -> Bool {
  any i in 0..line.size {
    identical(line[i], spot)
      or (i > 0 and not (distance_to_segment(spot, line[i - 1], line[i]) > tolerance))
  }
}

fn farthest_between(line: [Point], from: Int, to: Int, tolerance: F64) -> Int? {
  claim if result is some(corner) {
    from < corner < to
  } else {
    every i in from + 1..to {
      not (distance_to_segment(line[i], line[from], line[to]) > tolerance)
    }
  }

  var farthest: Int? = none, most = tolerance
  for i in from + 1..to {
    invariant if farthest is some(corner) {
      from < corner < to
    } else {
      identical(most, tolerance) and every j in from + 1..i {
        not (distance_to_segment(line[j], line[from], line[to]) > tolerance)
      }
    }

    away = distance_to_segment(line[i], line[from], line[to])
    if away > most {
      farthest = i
      most = away
    }
  }

  farthest
}
