// The part of the berg that's drawn.
import ./line { Line }
import ./plane { Point }

// An outline that rises from the sea at its left foot, and comes back down at its right one. It
// can't be changed once it's made.
pub type Tip { pub readonly points: Line }
  claim stands_on_sea(@points)

fn stands_on_sea(points: [Point]) -> Bool {
  points.size >= 3
    and points[0].y == 0.0
    and points[points.size - 1].y == 0.0
    and points[0].x < points[points.size - 1].x
    and points.all(spot => spot.y <= 0.0)
}

pub fn Tip.of(take points: Line) -> Tip? {
  claim (result is not none) == stands_on_sea(points)
  claim if result is some(tip) { identical(tip.points, points) }

  if stands_on_sea(points) { Tip { points } } else { none }
}

pub fn Tip.left_foot(self) -> F64 { @points[0].x }
pub fn Tip.right_foot(self) -> F64 { @points[@points.size - 1].x }
