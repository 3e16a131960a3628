import ./helpers { block, hut, path }
import ./plane { point }
import ./sketch { Sketch }

test "a dot can be an eye, but not a berg" {
  var sketch = Sketch.of([hut()])
  before = sketch.tip
  sketch.add_stroke([point(50.0, -50.0)])
  expect sketch.lines.size == 2 and sketch.tip == before
  expect sketch.add_stroke([point(300.0, -50.0)]) fails Refusal.too_small
}

test "only what's above the water is kept" {
  var sketch = Sketch()
  expect sketch.add_stroke(block(0.0, 10.0, 90.0, 90.0)) fails Refusal.under_water
  sketch.add_stroke(path([(-50.0, 50.0), (50.0, -50.0), (150.0, 50.0)]))
  expect sketch.lines == [path([(0.0, 0.0), (50.0, -50.0), (100.0, 0.0)])]
}

test "a stroke stops at the edge of the sheet" {
  sketch = Sketch.of([path([(0.0, 0.0), (0.0, -90.0), (1e9, -90.0)])])
  expect sketch.lines == [path([(0.0, 0.0), (0.0, -90.0), (2000.0, -90.0)])]
}
