import ./helpers { has_crossing, path, scribble, tip_of }
import ./plane { Bounds, point }
import ./samples { Sample }
import ./shape { bulk_of }
import ./sketch { Sketch }

test "the castle, the rabbit and the whale are held up by nine times their bulk" {
  for sample in [Sample.castle, Sample.rabbit, Sample.whale] {
    tip = tip_of(sample)
    for seed in 0..8 {
      kept = search(tip, seed).kept
      expect kept.verdict == :floats and kept.fall() == 0
      expect (bulk_of([kept.outline]).area / bulk_of([tip.points]).area).is_near(10.0, 1e-6)
    }
  }
}

test "nothing holds up the flamingo, and what's kept goes right over" {
  for seed in 0..8 {
    kept = search(tip_of(:flamingo), seed).kept
    expect kept.verdict == :tips_over and kept.fall().abs() == 75
  }
}

test "a low, wide tip is given a deep underside without ledges" {
  tip = Tip.of(path([(-300.0, 0.0), (0.0, -60.0), (300.0, 0.0)])) else panic("it's a tip")
  found = search(tip, 1)
  expect found.rejected.is_empty()
  expect found.kept.outline[3..].all(spot => spot.y > 0.0)
}

test "an underside goes under the weight, even if that hangs out past the feet" {
  crane =
    path([(0.0, 0.0), (0.0, -90.0), (400.0, -90.0), (400.0, -30.0), (90.0, -30.0), (90.0, 0.0)])
  tip = Tip.of(crane) else panic("it's a tip")
  kept = search(tip, 1).kept
  expect is_balanced(kept.outline) and Bounds.around(kept.outline).high.x > 400.0
}

test "another seed finds another underside" {
  expect search(tip_of(:castle), 1).kept.outline != search(tip_of(:castle), 2).kept.outline
}

test "any scribble gets sound undersides, and either floats or falls" (
  strokes: [[(u8, u8); 4]; 2],
  seed: u8,
) {
  tip = Sketch.of(strokes.map(steps => scribble(steps))).tip else return
  found = search(tip, seed)
  for attempt in found.rejected + [found.kept] {
    expect attempt.verdict is :floats | :tips_over
    expect not has_crossing([attempt.outline])
  }

  expect (found.kept.verdict == :floats) == (found.kept.fall() == 0)
  expect successful_search(tip, seed)
    == if found.kept.verdict == :floats { some(found) } else { none }
}

test "each design is wider than the last, even under two posts that stand far apart" {
  post = path([(0.0, 0.0), (0.0, -100.0)])
  tip = Sketch.of([post, post.map(spot => spot + point(500.0, 0.0))]).tip else panic("it's a tip")
  var rng = random.new(1), last_width = 512.0
  for breadth in breadths {
    width = Bounds.around(invent(tip, Design { breadth, has_ledges: true }, edit rng)).size().x
    expect width > last_width
    last_width = width
  }
}
