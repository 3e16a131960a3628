// The sheet that a drawing is on, which goes as far below the sea as above it.
import ./plane { Point }

// A drawing stops this far from the middle, to limit skyline's grid.
pub const edge_of_sheet = 2000.0

// Moving a drawing rounds its points, by far less than this.
pub const rounding = 0.01

pub fn nearest_on_sheet(spot: Point) -> Point {
  spot.map(along => along.clamp(-edge_of_sheet, edge_of_sheet))
}

// A cut at the water, or a move, may be rounded to just past the edge of the sheet.
pub fn could_be_drawn(line: [Point]) -> Bool {
  not line.is_empty() and line.all(spot => is_on_sheet(spot))
}

fn is_on_sheet(spot: Point) -> Bool {
  spot.x.abs() <= edge_of_sheet + 1.0 and spot.y.abs() <= edge_of_sheet + 1.0
}
