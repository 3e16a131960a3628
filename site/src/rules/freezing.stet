// Turns a child's lines, which seldom meet up or reach the water, into one tip.
part freezing_proofs

import ./dot { dots_of, without_dots }
import ./grain { grains_in, is_counted_exactly, is_exact, is_near_sheet, rounded, sideways }
import ./line { Line, dry_parts }
import ./order { has_one_fixed_order, in_fixed_order }
import ./plane { Point, point }
import ./props { propped_up, with_dots_held_up }
import ./sheet { could_be_drawn }
import ./skyline { skyline }
import ./sliding { shifted }
import ./tip { Tip }

// The ice is worked out with the drawing's left edge at 0, and is then put back. So not even a tie,
// or rounding, can go by where the drawing is.
pub fn tip_around(drawn: [Line]) -> Tip? {
  tip_at(left_edge(drawn), outline_of(shown_from_edge(drawn)))
}

fn tip_at(across: Int, outline: Line) -> Tip? { Tip.of(shifted([outline], sideways(across))[0]) }

// The cuts at the water are brought to whole grains too, as the pen's are.
fn shown_from_edge(drawn: [Line]) -> List<Line> { rounded(above_water(from_left_edge(drawn))) }

// The lines are sorted, so that not even a tie can go by which was drawn first. Dots aren't, since
// one may have been put on the edge of another.
fn outline_of(dry: [Line]) -> Line {
  skyline(with_dots_held_up(propped_up(in_fixed_order(without_dots(dry))), dots_of(dry)))
}

// How far across the leftmost corner is, in grains. One that's in the sea only counts if they all
// are, so that a sunk line makes just the ice that the pen would have made of it.
fn left_edge(lines: [Line]) -> Int {
  claim lines.all(line => line.is_empty()) or any line in lines {
    any spot in line {
      result == grains_in(spot.x) and every other_line in lines {
        every other in other_line { rank_of(spot) <= rank_of(other) }
      }
    }
  }

  claim if lines.all(line => line.is_empty()) { result == 0 }

  (lines.flat_map(line => line).map(spot => rank_of(spot)).min() else return 0).1
}

fn from_left_edge(lines: [Line]) -> List<Line> { shifted(lines, sideways(-left_edge(lines))) }

fn rank_of(spot: Point) -> (Bool, Int) { (grains_in(spot.y) >= 0, grains_in(spot.x)) }

// The lines without what's sunk.
pub fn above_water(lines: [Line]) -> List<Line> {
  // Each point that's out of the water is there, in order, and nothing that's under it.
  claim identical(dry_points_of(result), dry_points_of(lines))
  claim every line in result {
    every spot in line { spot.y <= 0.0 }
  }

  // So a drawing with nothing sunk is left exactly as it is.
  claim if lines.all(line => line.all(spot => spot.y <= 0.0)) { identical(result, lines) }

  lines.flat_map(line => parts_showing(line))
}

// Cutting a line that only reaches the sea could round its foot.
fn parts_showing(line: Line) -> List<Line> {
  if line.all(spot => spot.y <= 0.0) { [line] } else { dry_parts(line) }
}

spec fn dry_points_of(lines: [Line]) -> [Point] {
  lines.flat_map(line => line).filter(spot => spot.y < 0.0)
}
