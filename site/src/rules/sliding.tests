import ./helpers { block }
import ./plane { distance }
import ./samples { Sample }
import ./sheet { could_be_drawn }

fn dragged(lines: [Line], wanted: Point) -> List<Line> {
  shifted(lines, shift_within_sheet(lines, wanted))
}

test "a drawing stops at each edge of the sheet, and slides along it" {
  box = [block(-100.0, -300.0, 200.0, 0.0)]
  expect shift_within_sheet(box, point(30.0, -40.0)) == point(30.0, -40.0)
  expect shift_within_sheet(box, point(9e3, 40.0)) == point(1800.0, 40.0)
  expect shift_within_sheet(box, point(-9e3, -9e3)) == point(-1900.0, -1700.0)
  expect shift_within_sheet(box, point(0.0, 9e3)) == point(0.0, 2000.0)
}

test "a drawing that's against the edge isn't changed by another drag that way" (
  sample: Sample,
  start: (i8, i8),
  is_leftward: Bool,
) {
  far = point(if is_leftward { -9e3 } else { 9e3 }, 9e3)
  lines = dragged(sample.strokes(), point(F64(start.0), F64(start.1)) / 7.0)
  expect dragged(dragged(lines, far), far) == dragged(lines, far)
}

test "after any drags a drawing is on the sheet, with the shape that it had" (
  sample: Sample,
  drags: List<(i8, i8)>,
) {
  drawn = sample.strokes()
  var lines = drawn
  for (x, y) in drags {
    lines = dragged(lines, point(F64(x), F64(y)) * 23.7)
    expect lines.all(line => could_be_drawn(line))
  }

  for i, line in drawn {
    for j, spot in line {
      expect distance(lines[i][j] - lines[0][0], spot - drawn[0][0]) < 1e-9
    }
  }
}
