// Takes the parts of lines that an eraser passes over, and leaves the rest exactly where it was.
import ./line { Line }
import ./plane { Bounds, Gap, Point, distance, distance_to_segment }
import ./sketch { is_dot, rounding }

// One straight move of a round eraser. A tap has both its ends in the same place.
pub data Swipe { from: Point, to: Point, radius: F64 }

// A scrap as short as a dot goes too, but a dot that isn't touched stays.
pub fn rubbed_out(lines: [Line], swipe: Swipe) -> List<Line> {
  lines.flat_map(line => if swipe.touches(line) {
    swipe.pieces_left_of(line).filter(piece => not is_dot(piece))
  } else {
    [line]
  })
}

fn Swipe.touches(self, line: [Point]) -> Bool {
  var from = line.first() else return false
  for to in line {
    if @reaches(from, to) { return true }
    from = to
  }

  false
}

// It has to reach further than rounding, or a second tap would shave the ends that the first left.
fn Swipe.reaches(self, from: Point, to: Point) -> Bool {
  room = Bounds { low: @from.min(@to), high: @from.max(@to) }.grown(@radius)
  room.meets(Bounds { low: from.min(to), high: from.max(to) })
    and Gap.between(from, to, @from, @to).width() < @radius - rounding
}

fn Swipe.covers(self, spot: Point) -> Bool { distance_to_segment(spot, @from, @to) < @radius }

// A corner that's under the eraser is left as a piece with no length.
fn Swipe.pieces_left_of(self, line: [Point]) -> List<Line> {
  var pieces = List<Line>(), piece: Line = [line[0]]
  for i in 1..line.size {
    (from, to) = (line[i - 1], line[i])
    if @reaches(from, to) {
      piece.push(@last_clear(from, to))
      pieces.push(replace(edit piece, [@last_clear(to, from)]))
    }

    piece.push(to)
  }

  pieces.push(piece)
  pieces
}

// Where a segment that the eraser reaches first goes under it. What a swipe covers has no dents, so
// that's the only crossing before the segment's deepest spot, and halving finds it.
fn Swipe.last_clear(self, from: Point, to: Point) -> Point {
  if @covers(from) { return from }
  deepest = Gap.between(from, to, @from, @to).from
  var clear = 0.0, covered = distance(from, deepest) / distance(from, to)
  for _ in 0..40 {
    middle = (clear + covered) / 2.0
    if @covers(from.mix(to, middle)) { covered = middle } else { clear = middle }
  }

  from.mix(to, clear)
}
