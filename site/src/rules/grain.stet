// Measures a drawing in whole grains, which are far too small to see. They add up exactly, so a
// move can't make or break a tie between two of its points.
import ./line { Line }
import ./plane { Point, point }

const grains_in_unit = 4294967296.0

// Every point of a drawing, and every shift that leaves it on the sheet, is within this.
pub spec fn is_near_sheet(spot: Point) -> Bool { spot.x.abs() <= 4096.0 and spot.y.abs() <= 4096.0 }

pub fn grains_in(length: F64) -> Int {
  (length * grains_in_unit).round().to_int() else panic("a drawing is never far off the sheet")
}

fn units_in(grains: Int) -> F64 { F64(grains) / grains_in_unit }

// The point, to the nearest grain, once it has gone this many grains across and down.
pub fn slid(spot: Point, across: Int, down: Int) -> Point {
  point(units_in(grains_in(spot.x) + across), units_in(grains_in(spot.y) + down))
}

pub fn all_slid(lines: [Line], across: Int, down: Int) -> List<Line> {
  lines.map(line => line.map(spot => slid(spot, across, down)))
}

// How far across the leftmost corner is, in grains. One that's in the sea only counts if they all
// are, so that a sunk line makes just the ice that the pen would have made of it.
pub fn left_edge(lines: [Line]) -> Int {
  claim lines.all(line => line.is_empty()) or any line in lines {
    any spot in line {
      result == grains_in(spot.x) and every other_line in lines {
        every other in other_line { rank_of(spot) <= rank_of(other) }
      }
    }
  }

  claim if lines.all(line => line.is_empty()) { result == 0 }

  (lines.flat_map(line => line).map(spot => rank_of(spot)).min() else return 0).1
}

pub fn from_left_edge(lines: [Line]) -> List<Line> { all_slid(lines, -left_edge(lines), 0) }

fn rank_of(spot: Point) -> (Bool, Int) { (grains_in(spot.y) >= 0, grains_in(spot.x)) }

pub proof fn edge_is_same_in_any_order(lines: [Line], shuffled: [Line]) {
  require is_permutation(lines, shuffled)
  require left_edge(lines) returns _ and left_edge(shuffled) returns _
  claim left_edge(lines) == left_edge(shuffled)
}

proof fn is_counted_exactly(length: F64, added: Int) {
  require length.abs() <= 4096.0 and added.abs() <= 1 << 45
  claim grains_in(length) returns _ and grains_in(length).abs() <= 1 << 45
  claim grains_in(units_in(grains_in(length) + added)) returns _
  claim grains_in(units_in(grains_in(length) + added)) == grains_in(length) + added

  proof is_exact(grains_in(length) + added)
}

proof fn is_exact(grains: Int) {
  require grains.abs() <= 1 << 46
  claim grains_in(units_in(grains)) returns _ and grains_in(units_in(grains)) == grains
}

// Seen from their left edge, lines are exactly the same wherever they've been slid to.
pub proof fn edge_goes_along(lines: [Line], across: Int) {
  require not lines.is_empty() and across.abs() <= 1 << 45
  require every line in lines {
    not line.is_empty() and every spot in line { is_near_sheet(spot) }
  }

  claim if all_slid(lines, across, 0) returns moved
      and from_left_edge(moved) returns after
      and from_left_edge(lines) returns before {
    left_edge(moved) == left_edge(lines) + across and identical(after, before)
  }

  if all_slid(lines, across, 0) returns moved {
    prove every i, line in lines {
      every j, spot in line {
        grains_in(moved[i][j].x) == grains_in(spot.x) + across
          and grains_in(moved[i][j].y) == grains_in(spot.y)
      }
    } by {
      is_counted_exactly(spot.x, across)
      is_counted_exactly(spot.y, 0)
    }
  }
}
