// The ice of a drawing that's partly or wholly under the water.
import ./dot { is_dot }
import ./helpers { Doodle, hut, path }
import ./line { simplified }
import ./pen { parts_of }
import ./plane { point }
import ./sketch { Sketch }

test "sunk lines make the ice that the pen would have made of them" (doodles: [Doodle; 4]) {
  lines = doodles.map(doodle => simplified(doodle.line().map(spot => spot + point(0.0, 95.0)), 0.4))
  if lines.any(line => parts_of(line).any(part => is_dot(part))) { return }
  expect Sketch.from_lines(lines).tip == Sketch.of(lines).tip
}

test "a drawing has ice for as long as any of it shows" {
  for (top, has_ice) in [(-50.0, true), (-0.1, true), (0.1, false), (1500.0, false)] {
    sketch = Sketch.from_lines([path([(0.0, top + 90.0), (50.0, top), (100.0, top + 90.0)])])
    expect (sketch.tip is not none) == has_ice and sketch.is_all_sunk() == not has_ice
    expect sketch.is_partly_sunk()
  }

  expect not Sketch().is_all_sunk() and not Sketch.of([hut()]).is_partly_sunk()
}

test "a sunk line holds nothing up, and closes nothing in" {
  posts = [path([(0.0, 30.0), (0.0, -100.0)]), path([(200.0, 30.0), (200.0, -100.0)])]
  sunk = [path([(0.0, 5.0), (200.0, 5.0)]), path([(300.0, 2.0)])]
  expect Sketch.from_lines(posts[..] + sunk).tip == Sketch.from_lines(posts.list()).tip
}
