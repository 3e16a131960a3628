import random
import ./helpers { freehand, path, scribble }
import ./line { length_of, nearest_on }
import ./plane { point }

fn tap(x: F64, y: F64) -> Swipe { Swipe { from: point(x, y), to: point(x, y), radius: 20.0 } }

fn to_thousandths(lines: [Line]) -> List<Line> {
  lines.map(line => line.map(spot => spot.map(along => (along * 1000.0).round() / 1000.0)))
}

test "a tap cuts a line in two, just at the eraser's rim" {
  beam = [path([(0.0, -50.0), (200.0, -50.0)])]
  expect to_thousandths(rubbed_out(beam, tap(100.0, -62.0)))
    == [path([(0.0, -50.0), (84.0, -50.0)]), path([(116.0, -50.0), (200.0, -50.0)])]
  expect rubbed_out(beam, tap(100.0, -70.0)) == beam
}

test "one long move cuts each line that it crosses, sunk or not" {
  posts = [path([(0.0, 0.0), (0.0, 200.0)]), path([(500.0, -100.0), (500.0, 200.0)])]
  swipe = Swipe { from: point(-900.0, 100.0), to: point(900.0, 100.0), radius: 20.0 }
  expect to_thousandths(rubbed_out(posts, swipe)).map(line => (line[0].y, line[1].y))
    == [(0.0, 80.0), (120.0, 200.0), (-100.0, 80.0), (120.0, 200.0)]
}

test "a scrap as short as a dot goes, and so does a dot, unless it isn't touched" {
  beam = [path([(0.0, -50.0), (200.0, -50.0)])]
  expect rubbed_out(beam, tap(33.9, -50.0)).size == 1
  expect rubbed_out(beam, tap(34.1, -50.0)).size == 2
  dots = [path([(0.0, 0.0)]), path([(15.0, 0.0), (28.0, 0.0)]), path([(-21.0, 0.0)])]
  expect rubbed_out(dots, tap(0.0, 0.0)) == [dots[2]]
}

fn is_on_any(lines: [Line], spot: Point) -> Bool {
  nearest_on(lines, spot) is some(nearest) and distance(nearest, spot) < 1e-6
}

// Spots all along a line, less than half a unit apart.
fn spots_along(line: Line) -> List<Point> {
  var spots: Line = [line[0]]
  for i in 1..line.size {
    steps = (distance(line[i - 1], line[i]) * 2.0).to_int_clamped(0, 10_000) + 1
    for step in 1..=steps { spots.push(line[i - 1].mix(line[i], F64(step) / F64(steps))) }
  }

  spots
}

// This model walks along the line, and knows nothing of where segments cross the eraser's rim.
fn expect_only_what_is_under_it_taken(line: Line, swipe: Swipe) {
  left = rubbed_out([line], swipe)
  var clear_runs: List<Line> = [[]]
  for spot in spots_along(line) {
    if distance_to_segment(spot, swipe.from, swipe.to) < swipe.radius {
      clear_runs.push([])
    } else {
      clear_runs[clear_runs.size - 1].push(spot)
    }
  }

  for run in clear_runs.filter(run => length_of(run) > 14.001) {
    expect run.all(spot => is_on_any(left, spot))
  }

  for piece in left {
    expect left == [line] or length_of(piece) >= 14.0
    for spot in spots_along(piece) {
      expect is_on_any([line], spot)
      expect distance_to_segment(spot, swipe.from, swipe.to) > swipe.radius - 0.011
    }
  }

  expect rubbed_out(left, swipe) == left
}

test "a swipe takes what's under it, moves nothing, and has nothing more to take" (
  steps: [(u8, u8); 5],
  ends: [(u8, u8); 2],
  is_tap: Bool,
  radius: u8,
) {
  way = scribble(ends)
  swipe = Swipe {
    from: way[0],
    to: way[if is_tap { 0 } else { 1 }],
    radius: 5.0 + F64(radius) / 4.0,
  }

  expect_only_what_is_under_it_taken(scribble(steps), swipe)
}

test "a swipe takes only what's under it from a freehand curve" (seed: u16) {
  var rng = random.new(seed)
  line = freehand(edit rng)
  from = line[rng.below(line.size)] + point(rng.float(), rng.float()) * 20.0
  to = from + point(rng.float() - 0.5, rng.float() - 0.5) * 200.0
  expect_only_what_is_under_it_taken(line, Swipe { from, to, radius: 18.0 })
}
