// Points, boxes and lines. As on a canvas, y points down and a positive angle turns clockwise. The
// sea's surface is at y = 0, so y is also a depth.
import vectors { Vec2 }

pub type Point = Vec2<F64>

pub fn point(x: F64, y: F64) -> Point { Vec2 { x, y } }

// The point at distance 1 in this direction, which is also what `rotate` takes.
pub fn heading(angle: F64) -> Point { point(angle.cos(), angle.sin()) }

pub fn distance(a: Point, b: Point) -> F64 { (b - a).length() }

pub fn nearest_on_segment(target: Point, from: Point, to: Point) -> Point {
  along = to - from
  if along.length_squared() == 0.0 { return from }
  from.mix(to, ((target - from).dot(along) / along.length_squared()).clamp(0.0, 1.0))
}

pub fn distance_to_segment(target: Point, from: Point, to: Point) -> F64 {
  distance(target, nearest_on_segment(target, from, to))
}

// The way from one segment to another, which has no length where they touch or cross.
pub data Gap { from: Point, to: Point }

pub fn Gap.width(self) -> F64 { distance(@from, @to) }

// The narrowest gap from the segment ab to the segment cd.
pub fn Gap.between(a: Point, b: Point, c: Point, d: Point) -> Gap {
  (side_of_a, side_of_b) = ((d - c).cross(a - c), (d - c).cross(b - c))
  crossing = if side_of_a * side_of_b < 0.0 {
    a.mix(b, side_of_a / (side_of_a - side_of_b))
  } else {
    a
  }

  var narrowest = Gap { from: a, to: c }
  for from in [a, b, crossing, nearest_on_segment(c, a, b), nearest_on_segment(d, a, b)] {
    gap = Gap { from, to: nearest_on_segment(from, c, d) }
    if gap.width() < narrowest.width() { narrowest = gap }
  }

  narrowest
}

// Where a segment with one end on each side of the surface passes through it.
pub fn at_surface(from: Point, to: Point) -> Point {
  point(from.mix(to, from.y / (from.y - to.y)).x, 0.0)
}

pub data Bounds { low: Point, high: Point }

pub fn Bounds.around(points: [Point]) -> Bounds {
  first = points.first() else point(0.0, 0.0)
  var low = first, high = first
  for each in points {
    low = low.min(each)
    high = high.max(each)
  }

  Bounds { low, high }
}

pub fn Bounds.around_all(lines: [List<Point>]) -> Bounds {
  Bounds.around(lines.flat_map(line => line))
}

pub fn Bounds.size(self) -> Point { @high - @low }
pub fn Bounds.middle(self) -> Point { @low.mix(@high, 0.5) }

pub fn Bounds.grown(self, margin: F64) -> Bounds {
  Bounds { low: @low - margin, high: @high + margin }
}

pub fn Bounds.meets(self, other: Bounds) -> Bool {
  @low.x <= other.high.x
    and other.low.x <= @high.x
    and @low.y <= other.high.y
    and other.low.y <= @high.y
}

pub fn Bounds.joined(self, other: Bounds) -> Bounds {
  Bounds { low: @low.min(other.low), high: @high.max(other.high) }
}
