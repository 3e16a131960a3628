// The foot of a drawing is as much of it as is within a fingertip of the water. Whatever stands in
// the sea gets no help down there, so grass that meets a hill's foot holds none of the hill up.
import ./line { Line, dry_parts }
import ./plane { point }
import ./stroke { fingertip }

pub fn parts_above_foot(line: Line) -> List<Line> {
  drop = point(0.0, fingertip)
  dry_parts(line.map(spot => spot + drop)).map(part => part.map(spot => spot - drop))
}

// Lines that part from each other at the foot are closest just where it ends. So a bridge has to
// clear it by more than rounding.
pub fn is_above_foot(bridge: Line) -> Bool { bridge.all(spot => spot.y < -fingertip - 1e-6) }
