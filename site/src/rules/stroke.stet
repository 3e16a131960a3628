// One drawn line, and what its shape says about how it was meant.
import ./line { Line, length_of, nearest_on }
import ./plane { Bounds, Point, distance, point }
import ./skyline { pen_radius }

// A line that stops this close to something was meant to reach it. Like every length in a drawing,
// it's in the drawing's own units, and not in pixels.
pub const fingertip = 22.0

// A loop ends where it began. A hill has an end that comes back down from its top, and stops in the
// air. Anything else counts as a post, such as a leg, a plain slope or a level beam.
pub type Form = loop | hill | post

// `ink` is the line as it was meant. It's closed if it's a loop, and an end that's nearly at the
// sea, or at the line's own side, goes on to it.
pub type Stroke {
  pub readonly ends: [Point; 2],
  pub readonly lowest: Point,
  pub readonly form: Form,
  pub readonly ink: List<Line>,
  pub readonly bounds: Bounds,
}

pub fn Stroke.new(line: Line) -> Stroke {
  lowest = line.max_by(spot => spot.y) else panic("a drawn line has a point")
  (start, end) = (line[0], line[line.size - 1])
  is_loop = distance(start, end) <= max(fingertip, length_of(line) / 10.0)
  var ink: List<Line> = [line]
  if is_loop {
    ink.push([start, end])
  } else {
    ink.append([line, line.reversed()].filter_map(bridge_to_own_side))
  }

  for loose_end in [start, end] {
    if loose_end.y >= -fingertip { ink.push([loose_end, point(loose_end.x, 0.0)]) }
  }

  (ends, bounds) = ([start, end], Bounds.around_all(ink))
  is_hill = ends.any(each => is_well_below_top(each, bounds) and each.y < -fingertip)
  form: Form = if is_loop { :loop } else if is_hill { :hill } else { :post }
  Stroke { ends, lowest, form, ink, bounds }
}

pub fn Stroke.low_ends(self) -> List<Point> { @ends.filter(end => is_well_below_top(end, @bounds)) }

fn is_well_below_top(end: Point, bounds: Bounds) -> Bool { end.y > bounds.low.y + fingertip }

pub fn Stroke.stands_in_sea(self) -> Bool { @bounds.high.y >= -pen_radius }

// Closes the gap from each end to the nearest of these lines, if that's within a fingertip.
pub fn Stroke.bridges_to(self, lines: [Line]) -> List<Line> {
  @ends.filter_map(loose_end => bridge_from(loose_end, lines))
}

// From a line's start to where it comes back, once it has been further away than a fingertip.
fn bridge_to_own_side(line: Line) -> Line? {
  away = try line.find_where(spot => distance(spot, line[0]) > fingertip)
  bridge_from(line[0], [line[away..].list()])
}

fn bridge_from(loose_end: Point, lines: [Line]) -> Line? {
  nearest = try nearest_on(lines, loose_end)
  bridge: Line = [loose_end, nearest]
  if distance(loose_end, nearest) <= fingertip { bridge } else { none }
}
