import ./helpers { path, scribble }
import ./plane { point }

fn narrowest(line: Line, other: Line, reach: F64) -> Gap? {
  bridge_between([line], [other], reach).map(bridge => Gap { from: bridge[0], to: bridge[1] })
}

test "lines meet where they cross, where one lies along the other, and where one ends on the other" {
  beam = path([(0.0, 0.0), (100.0, 0.0)])
  middle = Gap { from: point(50.0, 0.0), to: point(50.0, 0.0) }
  expect narrowest(beam, path([(50.0, -40.0), (50.0, 40.0)]), 0.0) == middle
  expect narrowest(beam, path([(50.0, 0.0), (300.0, 0.0)]), 0.0)?.width() == 0.0
  expect narrowest(beam, path([(50.0, 40.0), (50.0, 0.0)]), 0.0) == middle
}

test "a segment's distance is taken square on, or from its nearer end" {
  (from, to) = (point(0.0, 0.0), point(80.0, 60.0))
  expect distance_to_segment(point(34.0, 38.0), from, to).is_near(10.0, 1e-9)
  expect distance_to_segment(point(-3.0, -4.0), from, to) == 5.0
  expect distance_to_segment(point(92.0, 65.0), from, to) == 13.0
  expect distance_to_segment(point(3.0, 4.0), from, from) == 5.0
}

test "a line that dives is cut in two, just where it meets the surface" {
  dive = path([(0.0, -30.0), (40.0, 10.0), (80.0, 30.0), (120.0, -10.0)])
  expect dry_parts(dive)
    == [path([(0.0, -30.0), (30.0, 0.0)]), path([(110.0, 0.0), (120.0, -10.0)])]
}

test "a gap counts up to the reach, and no further" {
  (beam, peak) = (path([(0.0, 0.0), (100.0, 0.0)]), path([(0.0, 90.0), (50.0, 10.0), (99.0, 90.0)]))
  expect narrowest(beam, peak, 10.0) == Gap { from: point(50.0, 0.0), to: point(50.0, 10.0) }
  expect narrowest(beam, peak, 9.9) is none
}

test "a gap runs from one line to the other, and walking along finds none narrower" (
  steps: [(u8, u8); 2],
  other_steps: [(u8, u8); 3],
) {
  (line, other) = (scribble(steps), scribble(other_steps))
  gap = narrowest(line, other, 400.0) else panic("a scribble isn't that large")
  expect distance_from(line, gap.from) < 1e-9 and distance_from(other, gap.to) < 1e-9
  for step in 0..=200 {
    expect gap.width() <= distance_from(other, line[0].mix(line[1], F64(step) / 200.0)) + 1e-9
  }
}

test "no gap is missed between long lines" (
  steps: [(u8, u8); 30],
  other_steps: [(u8, u8); 6],
  shift: u8,
) {
  (line, other) =
    (scribble(steps), scribble(other_steps).map(spot => spot + point(F64(shift), 0.0)))
  var least = F64.infinity()
  for i in 1..line.size {
    gaps = gaps_along(line[i - 1], line[i], [other], 20.0)
    for j in 1..other.size {
      gap = Gap.between(line[i - 1], line[i], other[j - 1], other[j])
      expect gaps.has(gap) == (gap.width() <= 20.0)
      least = min(least, gap.width())
    }
  }

  found = narrowest(line, other, 20.0)
  expect (found is none) == (least > 20.0)
  if found is some(gap) { expect gap.width().is_near(least, 1e-9) }
}

fn distance_from(line: Line, spot: Point) -> F64 {
  distance(spot, nearest_on([line], spot) else panic("a line has points"))
}
