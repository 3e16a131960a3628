// Takes the parts of lines that an eraser passes over, and leaves the rest exactly where it was.
import ./dot { is_dot }
import ./line { Line }
import ./plane { Bounds, Gap, Point, distance, distance_to_segment }
import ./sheet { rounding }

// One straight move of a round eraser. A tap has both its ends in the same place.
pub data Swipe { from: Point, to: Point, radius: F64 }

// A scrap as short as a dot goes too, but a dot that isn't touched stays.
pub fn rubbed_out(lines: [Line], swipe: Swipe) -> List<Line> {
  // A line that it doesn't reach is still there, exactly.
  claim every line in lines {
    swipe.touches(line) or any left in result { identical(left, line) }
  }

  // So is each segment that it doesn't reach, with exactly the same ends, unless it's on a scrap.
  claim every line in lines {
    every i in 1..line.size {
      swipe.reaches(line[i - 1], line[i])
        or (any left in result { has_segment(left, line[i - 1], line[i]) })
        or any scrap in swipe.pieces_left_of(line) {
          is_dot(scrap) and has_segment(scrap, line[i - 1], line[i])
        }
    }
  }

  // Every point that's left was on a line before.
  claim every left in result {
    any line in lines {
      every spot in left { lies_on(line, spot) }
    }
  }

  lines.flat_map(line => if swipe.touches(line) {
    swipe.pieces_left_of(line).filter(piece => not is_dot(piece))
  } else {
    [line]
  })
}

spec fn has_segment(line: [Point], from: Point, to: Point) -> Bool {
  any i in 1..line.size { identical(line[i - 1], from) and identical(line[i], to) }
}

spec fn lies_on(line: [Point], spot: Point) -> Bool {
  (any corner in line { identical(corner, spot) }) or any i in 1..line.size {
    is_between(line[i - 1], line[i], spot) or is_between(line[i], line[i - 1], spot)
  }
}

spec fn is_between(from: Point, to: Point, spot: Point) -> Bool {
  any share: F64 { 0.0 <= share <= 1.0 and identical(spot, from.mix(to, share)) }
}

fn Swipe.touches(self, line: [Point]) -> Bool {
  var from = line.first() else return false
  for to in line {
    if @reaches(from, to) { return true }
    from = to
  }

  false
}

// It has to reach further than rounding, or a second tap would shave the ends that the first left.
fn Swipe.reaches(self, from: Point, to: Point) -> Bool {
  room = Bounds { low: @from.min(@to), high: @from.max(@to) }.grown(@radius)
  room.meets(Bounds { low: from.min(to), high: from.max(to) })
    and Gap.between(from, to, @from, @to).width() < @radius - rounding
}

fn Swipe.covers(self, spot: Point) -> Bool { distance_to_segment(spot, @from, @to) < @radius }

// A corner that's under the eraser is left as a piece with no length.
fn Swipe.pieces_left_of(self, line: [Point]) -> List<Line> {
  claim every i in 1..line.size {
    @reaches(line[i - 1], line[i]) or any left in result { has_segment(left, line[i - 1], line[i]) }
  }

  claim every left in result {
    every spot in left { lies_on(line, spot) }
  }

  var pieces = List<Line>(), piece: Line = [line[0]]
  for i in 1..line.size {
    invariant piece.size > 0 and identical(piece[piece.size - 1], line[i - 1])

    (from, to) = (line[i - 1], line[i])
    if @reaches(from, to) {
      piece.push(@last_clear(from, to))
      pieces.push(replace(edit piece, [@last_clear(to, from)]))
    }

    piece.push(to)
  }

  pieces.push(piece)
  pieces
}

// Where a segment that the eraser reaches first goes under it. What a swipe covers has no dents, so
// that's the only crossing before the segment's deepest spot, and halving finds it.
fn Swipe.last_clear(self, from: Point, to: Point) -> Point {
  claim identical(result, from) or is_between(from, to, result)

  if @covers(from) { return from }
  deepest = Gap.between(from, to, @from, @to).from
  share = distance(from, deepest) / distance(from, to)

  // Rounding may put the deepest spot just past the far end.
  var clear = 0.0, covered = if 0.0 <= share <= 1.0 { share } else { 1.0 }
  for _ in 0..40 {
    invariant 0.0 <= clear <= 1.0 and 0.0 <= covered <= 1.0

    middle = (clear + covered) / 2.0
    if @covers(from.mix(to, middle)) { covered = middle } else { clear = middle }
  }

  from.mix(to, clear)
}
