// Moves a whole drawing, without changing its shape.
import ./grain { grains_in, is_near_sheet, plus_grains }
import ./line { Line }
import ./plane { Bounds, Point, point }
import ./sheet { edge_of_sheet, rounding }

pub fn shifted(lines: [Line], shift: Point) -> List<Line> {
  // No line or point is lost or added, and every point goes the same way.
  claim result.size == lines.size
  claim every i, line in lines {
    result[i].size == line.size and every j, spot in line {
      identical(result[i][j], plus_grains(spot, grains_in(shift.x), grains_in(shift.y)))
    }
  }

  // That's the way that was asked for, to well within a millionth of a pixel.
  claim every i, line in lines {
    every j, spot in line {
      if is_near_sheet(spot) and is_near_sheet(shift) {
        (result[i][j].x - (spot.x + shift.x)).abs() <= 1e-9
          and (result[i][j].y - (spot.y + shift.y)).abs() <= 1e-9
      }
    }
  }

  (across, down) = (grains_in(shift.x), grains_in(shift.y))
  lines.map(line => line.map(spot => plus_grains(spot, across, down)))
}

// As much of a shift as the sheet has room for. A drawing that meets an edge slides along it.
pub fn shift_within_sheet(lines: [Line], wanted: Point) -> Point {
  drawn = Bounds.around_all(lines)
  point(
    within_sheet(wanted.x, drawn.low.x, drawn.high.x),
    within_sheet(wanted.y, drawn.low.y, drawn.high.y),
  )
}

// A drawing that's at the edge, but for rounding, goes no further.
fn within_sheet(wanted: F64, low: F64, high: F64) -> F64 {
  claim if low >= -2001.0 and high <= 2001.0 and low <= high and wanted.is_finite() {
    low + result >= -2001.0 and high + result <= 2001.0
  }

  room = if wanted > 0.0 { edge_of_sheet - high } else { edge_of_sheet + low }
  if room > rounding { wanted.clamp(-room, room) } else { 0.0 }
}
