// Turns a child's strokes, which seldom meet up or reach the water, into one tip.
import ./dot { dots_of, is_dot, without_dots }
import ./grain {
  all_slid, edge_goes_along, edge_is_same_in_any_order, from_left_edge, grains_in, left_edge, slid,
}
import ./line { Line, dry_parts }
import ./order { has_one_fixed_order, in_fixed_order }
import ./pen { Refusal, is_on, kept_of, parts_of }
import ./plane { Point, point }
import ./props { propped_up, with_dots_held_up }
import ./sheet { could_be_drawn, rounding }
import ./skyline { skyline }
import ./sliding { shifted }
import ./tip { Tip }

// `lines` are as they were drawn, or have since been moved. They include what's sunk.
pub type Sketch { pub readonly lines: List<Line>, pub readonly tip: Tip? }
  // The ice goes by the lines that are there now, with nothing left over from an earlier stroke.
  claim identical(@tip, tip_around(@lines))

pub fn Sketch.new() -> Sketch { Sketch.of([]) }

// Leaves out any stroke that would be refused. Only a dot needs the ice worked out along the way.
pub fn Sketch.of(strokes: [Line]) -> Sketch {
  // Every line that isn't a dot is kept, in order, and nothing is kept that wasn't drawn.
  claim identical(
    without_dots(result.lines),
    strokes.flat_map(stroke => without_dots(parts_of(stroke))),
  )
  claim every line in result.lines {
    any stroke in strokes {
      any part in parts_of(stroke) { identical(part, line) }
    }
  }

  var lines = List<Line>()
  for i, stroke in strokes {
    invariant identical(
      without_dots(lines),
      strokes[..i].flat_map(each => without_dots(parts_of(each))),
    )

    invariant every line in lines {
      any each in strokes {
        any part in parts_of(each) { identical(part, line) }
      }
    }

    kept = kept_of(parts_of(stroke), dot => is_on(tip_around(lines), dot))
    lines.append(kept)
  }

  Sketch.from_lines(lines)
}

// Takes back the lines of an earlier sketch. They aren't strokes, so smoothing them again would
// move them, and asking again whether a dot is on ice could lose it.
pub fn Sketch.from_lines(take lines: List<Line>) -> Sketch {
  claim identical(result.lines, lines)

  Sketch { tip: tip_around(lines), lines }
}

pub proof fn comes_back_the_same(sketch: Sketch) {
  claim if Sketch.from_lines(sketch.lines) returns back { identical(back, sketch) }
}

pub fn Sketch.is_partly_sunk(self) -> Bool {
  @lines.any(line => line.any(spot => spot.y > rounding))
}

pub fn Sketch.is_all_sunk(self) -> Bool { @tip is none and not @lines.is_empty() }

// The lines without what's sunk.
pub fn above_water(lines: [Line]) -> List<Line> {
  // Each point that's out of the water is there, in order, and nothing that's under it.
  claim identical(dry_points_of(result), dry_points_of(lines))
  claim every line in result {
    every spot in line { spot.y <= 0.0 }
  }

  // So a drawing with nothing sunk is left exactly as it is.
  claim if lines.all(line => line.all(spot => spot.y <= 0.0)) { identical(result, lines) }

  lines.flat_map(line => parts_showing(line))
}

// Cutting a line that only reaches the sea could round its foot.
fn parts_showing(line: Line) -> List<Line> {
  if line.all(spot => spot.y <= 0.0) { [line] } else { dry_parts(line) }
}

spec fn dry_points_of(lines: [Line]) -> [Point] {
  lines.flat_map(line => line).filter(spot => spot.y < 0.0)
}

pub fn Sketch.add_stroke(edit self, stroke: [Point]) {
  spec kept = parts_of(stroke).filter(part => not is_dot(part) or is_on(old @tip, part))
  claim fails == kept.is_empty()
  claim if fails { identical(self, old self) } else { identical(@lines, old @lines + kept) }

  // Only a dot can be turned away for what was drawn before it.
  claim identical(without_dots(@lines), without_dots(old @lines) + without_dots(parts_of(stroke)))

  parts = parts_of(stroke)
  if parts.is_empty() { fail Refusal.under_water }
  lines = kept_of(parts, dot => is_on(@tip, dot))
  if lines.is_empty() { fail Refusal.too_small }

  @lines.append(lines)
  @tip = tip_around(@lines)
}

// The ice is worked out with the drawing's left edge at 0, and is then put back. So not even a tie,
// or rounding, can go by where the drawing is.
fn tip_around(drawn: [Line]) -> Tip? {
  tip_at(left_edge(drawn), outline_of(shown_from_edge(drawn)))
}

fn tip_at(across: Int, outline: Line) -> Tip? { Tip.of(outline.map(spot => slid(spot, across, 0))) }

// The cuts at the water are brought to whole grains too, as the pen's are.
fn shown_from_edge(drawn: [Line]) -> List<Line> {
  all_slid(above_water(from_left_edge(drawn)), 0, 0)
}

// The lines are sorted, so that not even a tie can go by which was drawn first. Dots aren't, since
// one may have been put on the edge of another.
fn outline_of(dry: [Line]) -> Line {
  skyline(with_dots_held_up(propped_up(in_fixed_order(without_dots(dry))), dots_of(dry)))
}

// After a sideways move the ice has exactly the outline that it had, just that much further along.
pub proof fn ice_goes_along(drawn: [Line], across: F64) {
  require not drawn.is_empty() and drawn.all(line => could_be_drawn(line))
  require across.abs() <= 4096.0
  claim if shifted(drawn, point(across, 0.0)) returns moved
      and tip_around(moved) returns tip
      and shown_from_edge(drawn) returns shown {
    identical(tip, tip_at(left_edge(drawn) + grains_in(across), outline_of(shown)))
  }

  proof edge_goes_along(drawn, grains_in(across))
}

// Dots aside, the same lines make the same ice, in whatever order they were drawn.
pub proof fn order_makes_no_difference(drawn: [Line], redrawn: [Line]) {
  require is_permutation(drawn, redrawn)
  require identical(dots_of(shown_from_edge(drawn)), dots_of(shown_from_edge(redrawn)))
  claim identical(tip_around(drawn), tip_around(redrawn))

  // Each step on the way to the ice gives the same lines, in some order, until they're sorted.
  proof edge_is_same_in_any_order(drawn, redrawn)

  spec left = left_edge(drawn)
  proof shows_in_any_order(all_slid(drawn, -left, 0), all_slid(redrawn, -left, 0))
  proof slides_in_any_order(
    above_water(all_slid(drawn, -left, 0)),
    above_water(all_slid(redrawn, -left, 0)),
    0,
  )
  proof has_one_fixed_order(
    without_dots(shown_from_edge(drawn)),
    without_dots(shown_from_edge(redrawn)),
  )
}

proof fn slides_in_any_order(drawn: [Line], redrawn: [Line], across: Int) {
  require is_permutation(drawn, redrawn)
  require all_slid(drawn, across, 0) returns _ and all_slid(redrawn, across, 0) returns _
  claim is_permutation(all_slid(drawn, across, 0), all_slid(redrawn, across, 0))
}

proof fn shows_in_any_order(drawn: [Line], redrawn: [Line]) {
  require is_permutation(drawn, redrawn)
  claim is_permutation(above_water(drawn), above_water(redrawn))

  prove every part: Line {
    above_water(drawn).count_of(part) == above_water(redrawn).count_of(part)
  } by {
    counts_line_by_line(drawn, part)
    counts_line_by_line(redrawn, part)

    // A sum over the lines is the same in any order.
    permutation_sum(drawn, redrawn, line => parts_showing(line).count_of(part))
  }
}

proof fn counts_line_by_line(lines: [Line], part: Line) {
  require every line in lines { parts_showing(line) returns _ }
  claim lines.flat_map(line => parts_showing(line)).count_of(part)
    == lines.sum(line => parts_showing(line).count_of(part))

  if lines.size > 0 { counts_line_by_line(lines[..lines.size - 1], part) }
}
