import random
import ./helpers { Doodle, between, block, freehand, is_ice }
import ./plane { distance }
import ./samples { Sample }
import ./sheet { could_be_drawn }
import ./sketch { Sketch }

fn dragged(lines: [Line], wanted: Point) -> List<Line> {
  shifted(lines, shift_within_sheet(lines, wanted))
}

test "a drawing stops at each edge of the sheet, and slides along it" {
  box = [block(-100.0, -300.0, 200.0, 0.0)]
  expect shift_within_sheet(box, point(30.0, -40.0)) == point(30.0, -40.0)
  expect shift_within_sheet(box, point(9e3, 40.0)) == point(1800.0, 40.0)
  expect shift_within_sheet(box, point(-9e3, -9e3)) == point(-1900.0, -1700.0)
  expect shift_within_sheet(box, point(0.0, 9e3)) == point(0.0, 2000.0)
}

test "a drawing that's against the edge isn't changed by another drag that way" (
  sample: Sample,
  start: (i8, i8),
  is_leftward: Bool,
) {
  far = point(if is_leftward { -9e3 } else { 9e3 }, 9e3)
  lines = dragged(sample.strokes(), point(F64(start.0), F64(start.1)) / 7.0)
  expect dragged(dragged(lines, far), far) == dragged(lines, far)
}

test "after any drags a drawing is on the sheet, with the shape that it had" (
  sample: Sample,
  drags: List<(i8, i8)>,
) {
  drawn = sample.strokes()
  var lines = drawn
  for (x, y) in drags {
    lines = dragged(lines, point(F64(x), F64(y)) * 23.7)
    expect lines.all(line => could_be_drawn(line))
  }

  for i, line in drawn {
    for j, spot in line {
      expect distance(lines[i][j] - lines[0][0], spot - drawn[0][0]) < 1e-9
    }
  }
}

// Checks that each drag carries every corner of the ice along with it.
fn expect_ice_goes_along(lines: [Line], drags: [F64]) {
  var sketch = Sketch.from_lines(lines.list()), moved = 0.0
  outline = (sketch.tip else return).points
  for across in drags {
    sketch = Sketch.from_lines(shifted(sketch.lines, point(across, 0.0)))
    moved += across
    tip = sketch.tip else panic("it still shows")
    expect tip.points.size == outline.size
    for i, spot in outline {
      expect (tip.points[i] - spot - point(moved, 0.0)).length() < 1e-8
    }
  }
}

// Some are sunk. At these scales, gaps are exactly a fingertip, a touch or a dot, or any size.
test "moving a drawing sideways moves all of its ice, and changes none of it" (
  doodles: [Doodle; 4],
  scale: u8,
  drags: [i8; 3],
) {
  size = [1.0, 0.2, 1.1, 1.4, 0.8, 400.0 / 443.5][scale % 6]
  lines = doodles.map(doodle => doodle.line().map(spot => (spot - point(160.0, 0.0)) * size))
  expect_ice_goes_along(lines, drags.map(drag => F64(drag) * 3.7))
}

test "moving a freehand drawing or a sample sideways changes none of its ice" (
  seed: u16,
  sample: Sample,
) {
  var rng = random.new(seed)
  drags = List.filled_by(2, _ => between(edit rng, -500.0, 500.0))
  expect_ice_goes_along(Sketch.of(List.filled_by(4, _ => freehand(edit rng))).lines, drags)
  expect_ice_goes_along(sample.sketch().lines, drags)
}

test "a hill in the air is filled under the same slope, however it's lifted or slid" (
  seed: u16,
  unevenness: u8,
) {
  var rng = random.new(seed)
  foot = between(edit rng, -100.0, -30.0)
  peak = point(between(edit rng, -200.0, 200.0), foot - between(edit rng, 80.0, 200.0))
  left = point(peak.x - between(edit rng, 60.0, 200.0), foot)

  // The feet are level, or are out by no more than a move could round them.
  out_by = [0.0, 2e-14, -2e-14, 1e-10, -1e-10][unevenness % 5]
  right = point(peak.x + between(edit rng, 60.0, 200.0), foot + out_by)
  var lines: List<Line> = [[left, peak], [peak, right]]
  for edit line in lines {
    if rng.below(2) == 0 { line.reverse() }
  }

  fill = filled_slopes(lines)
  expect fill.has(true) and fill.has(false)
  for _ in 0..4 {
    lines = shifted(lines, point(between(edit rng, -300.0, 300.0), between(edit rng, -300.0, 0.0)))
    expect filled_slopes(lines) == fill
  }
}

fn filled_slopes(slopes: [Line]) -> List<Bool> {
  sketch = Sketch.from_lines(slopes.list())
  slopes.map(slope => is_ice(sketch, (slope[0].x + slope[1].x) / 2.0, -10.0))
}
