// Measures a drawing in whole grains, which are far too small to see. They add up exactly, so a
// move can't make or break a tie between two of its points.
import ./line { Line }
import ./plane { Point, point }

const grains_in_unit = 4294967296.0

// Every point of a drawing, and every shift that leaves it on the sheet, is within this.
pub spec fn is_near_sheet(spot: Point) -> Bool { spot.x.abs() <= 4096.0 and spot.y.abs() <= 4096.0 }

pub fn grains_in(length: F64) -> Int {
  (length * grains_in_unit).round().to_int() else panic("a drawing is never far off the sheet")
}

fn units_in(grains: Int) -> F64 { F64(grains) / grains_in_unit }

// The shift that goes this many grains to the right.
pub fn sideways(grains: Int) -> Point { point(units_in(grains), 0.0) }

// The point, to the nearest grain, once it has gone this many grains across and down.
pub fn plus_grains(spot: Point, across: Int, down: Int) -> Point {
  point(units_in(grains_in(spot.x) + across), units_in(grains_in(spot.y) + down))
}

// Brings each point to the nearest grain.
pub fn rounded(lines: [Line]) -> List<Line> {
  lines.map(line => line.map(spot => spot.map(along => units_in(grains_in(along)))))
}

pub proof fn is_counted_exactly(length: F64, added: Int) {
  require length.abs() <= 4096.0 and added.abs() <= 1 << 45
  claim grains_in(length) returns _ and grains_in(length).abs() <= 1 << 45
  claim grains_in(units_in(grains_in(length) + added)) returns _
  claim grains_in(units_in(grains_in(length) + added)) == grains_in(length) + added

  proof is_exact(grains_in(length) + added)
}

pub proof fn is_exact(grains: Int) {
  require grains.abs() <= 1 << 46
  claim grains_in(units_in(grains)) returns _ and grains_in(units_in(grains)) == grains
}
