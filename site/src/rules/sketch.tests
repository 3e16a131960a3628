import random
import ./helpers { Doodle, freehand, has_crossing, hut, is_ice, path, scribble, tip_of }
import ./line { bridge_between }
import ./plane { point }
import ./samples { Sample }
import ./shape { bulk_of, covers }
import ./sheet { could_be_drawn }

// A line is covered from end to end if its corners are inside the outline, and the outline comes
// near it nowhere. The pen reaches 4 to each side, and the grid may shave a little off that.
fn covers_all_along(outline: Line, lines: [Line]) -> Bool {
  lines.all(line => line.all(spot => covers([outline], point(spot.x, min(spot.y, -0.01)))))
    and bridge_between(lines, [outline], 3.0) is none
}

test "a line isn't covered if it crosses the sky between its corners, or grazes it" {
  notched = path([(0.0, 0.0), (0.0, -90.0), (50.0, -40.0), (100.0, -90.0), (100.0, 0.0)])
  for (y, is_covered) in [(-30.0, true), (-38.0, false), (-50.0, false)] {
    expect covers_all_along(notched, [path([(10.0, y), (90.0, y)])]) == is_covered
  }
}

fn covers_its_lines(sketch: Sketch) -> Bool {
  tip = sketch.tip else return sketch.lines.is_empty()
  covers_all_along(tip.points, sketch.lines)
}

test "an outline is filled, out to the edge of the pen" {
  sketch = Sketch.of([hut()])
  tip = sketch.tip else panic("a hut is a tip")
  expect is_ice(sketch, -3.9, -50.0) and not is_ice(sketch, -4.1, -50.0)

  // Each foot flares out to the next node of the grid.
  expect tip.left_foot() == -6.0 and tip.right_foot() == 206.0
  expect bulk_of([tip.points]).area.is_near(208.0 * 104.0, 60.0)
}

test "two hills keep the sea between them" {
  sketch = Sketch.of([hut(), hut().map(spot => spot + point(300.0, 0.0))])
  expect is_ice(sketch, 100.0, -5.0) and is_ice(sketch, 400.0, -5.0)
  expect not is_ice(sketch, 250.0, -1.0)
}

test "any scribbles make one clean outline round the whole of every line" (
  strokes: [[(u8, u8); 6]; 3],
) {
  sketch = Sketch.of(strokes.map(steps => scribble(steps)))
  expect (sketch.tip is none) == sketch.lines.is_empty()
  tip = sketch.tip else return
  expect not has_crossing([tip.points])
  expect covers_its_lines(sketch)
}

test "each sample's tip covers the whole of every line" {
  for sample in Sample.all {
    expect covers_all_along(tip_of(sample).points, sample.strokes())
  }
}

// The other tests go by the lines that a sketch kept. This one goes by where the pen went.
test "wherever the pen went above the water is ice" (seed: u16) {
  var rng = random.new(seed)
  strokes = List
    .filled_by(3, _ => freehand(edit rng))
    .filter(stroke => not parts_of(stroke).any(part => is_dot(part)))
  sketch = Sketch.of(strokes)
  for stroke in strokes {
    for i in 1..stroke.size {
      for spot in [stroke[i - 1], stroke[i - 1].mix(stroke[i], 0.5), stroke[i]] {
        if spot.y < -1.0 { expect is_ice(sketch, spot.x, spot.y) }
      }
    }
  }
}

test "every line and dot stays in the tip, whatever is drawn after it" (
  doodles: [Doodle; 8],
  dots: [(u8, u8); 8],
) {
  var sketch = Sketch(), strokes = List<Line>()
  for i, doodle in doodles {
    for stroke in [doodle.line(), [point(F64(dots[i].0), -F64(dots[i].1))]] {
      strokes.push(stroke)
      sketch.add_stroke(stroke) catch _ { continue }
      expect covers_its_lines(sketch)
    }
  }

  expect Sketch.of(strokes) == sketch
}

test "fifty freehand strokes are all in one tip, which is the same when they're shuffled" {
  for seed in 0..5 {
    var rng = random.new(seed)
    var strokes = List.filled_by(50, _ => freehand(edit rng))
    strokes.retain(stroke => not parts_of(stroke).any(part => is_dot(part)))
    sketch = Sketch.of(strokes)
    expect covers_its_lines(sketch)
    rng.shuffle(edit strokes)
    expect Sketch.of(strokes).tip == sketch.tip
  }
}

type ExtraCorners = u8 where it <= 2

// A stage may have been written by hand, so these needn't be lines that a sketch would have kept.
test "any lines that pass the check for damage are all in one tip" (
  doodles: [[(i8, u8); 3]; 4],
  sizes: [ExtraCorners; 4],
) {
  lines = List.filled_by(4, i => doodles[i][..sizes[i] + 1].map(((x, y)) => point(F64(x), -F64(y))))
  expect lines.all(line => could_be_drawn(line))
  expect covers_its_lines(Sketch.from_lines(lines))
}
