import random
import ./bite { Disc }
import ./floe { Grip }
import ./helpers { block, freehand, path }
import ./plane { point }
import ./samples { Sample }

fn text_of(scene: Scene) -> Text { Kept { change: "first", work: Work.of(scene) }.text() }
fn opened(text: Str) -> Scene? { (try Kept.from_text(text)).work.scene() }
fn reopened(scene: Scene) -> Scene { opened(text_of(scene)) else panic("it isn't damaged") }

fn afloat(sample: Sample) -> Scene {
  var scene = Scene(sample.sketch()).searching(1) else panic("a sample has a tip")
  scene.advance(9.0, none)
  scene
}

test "any freehand drawing comes back with the same lines and ice" (seed: u16, strokes: u8) {
  var rng = random.new(seed)
  scene = Scene(Sketch.of(List.filled_by(strokes % 6, _ => freehand(edit rng))))
  expect reopened(scene).sketch == scene.sketch and reopened(scene).phase is :drawing
}

test "what's sunk comes back too, with a drawing or with its berg" {
  deep = block(0.0, 1900.0, 50.0, 2000.0)
  for lines in [[deep].list(), [deep, block(-200.0, -50.0, 200.0, 50.0)].list()] {
    var scene = Scene(Sketch.from_lines(lines))
    expect reopened(scene).sketch == scene.sketch
    scene = scene.searching(1) else continue
    scene.advance(9.0, none)
    expect reopened(scene).phase is :afloat(_) and reopened(scene).sketch.lines == lines
  }
}

test "a search, and a berg that has all melted, come back as their drawing" {
  var melted = afloat(:castle)
  expect melted.melt(Disc { center: point(0.0, 0.0), radius: 5000.0 }) is :vanished(_)
  for scene in [melted, melted.searching(1) else panic("it has a tip")] {
    expect reopened(scene).phase is :drawing
    expect reopened(scene).sketch.value == Sample.castle.sketch()
  }
}

test "a berg keeps its shape and its verdict, however often it's kept and opened" (
  sample: Sample,
  dabs: [(i8, u8); 3],
) {
  var scene = afloat(sample)
  for (x, y) in dabs {
    back = reopened(scene)
    (:afloat(before), :afloat(after)) = (scene.phase, back.phase) else panic("it's afloat")
    expect after.floe.rings == before.floe.rings and after.floe.tilt == before.floe.tilt
    expect after.share_left() == before.share_left() and after.was_accepted == before.was_accepted
    expect back.sketch.value == sample.sketch()
    scene = back
    _ = scene.melt(Disc { center: point(F64(x) * 3.0, F64(y) * 2.0), radius: 70.0 })
    scene.advance(1.0, none)
  }
}

test "a text that's cut short, or has any one character changed, is refused" {
  text = text_of(Scene(Sketch.of([path([(0.0, -10.0), (31.5, -72.25), (90.0, -10.0)])])))
  expect opened(text) is not none
  for i in 0..text.size {
    expect opened(text[..i]) is none
    for other in ["0", "7", "-", " ", "}"].filter(each => each != text[i..i + 1]) {
      expect opened("{text[..i]}{other}{text[i + 1..]}") is none
    }
  }
}

test "work that couldn't have been made here is refused, even with the right checksum" {
  :berg(stage) = Work.of(afloat(:castle)) else panic("it's afloat")
  for work in [
    Work.drawing([[]]),
    Work.drawing([block(0.0, -50.0, 50.0, 2002.0)]),
    Work.drawing([[point(90_000.0, -90_000.0)]]),
    Work.drawing([[point(F64.nan(), -1.0)]]),
    Work.berg(Stage { ..stage, rings: [] }),
  ] {
    expect opened(Kept { change: "first", work }.text()) is none
  }
}

test "a rejected berg isn't accepted on the word of what was kept" {
  :berg(stage) = Work.of(afloat(:flamingo)) else panic("it's afloat")
  expect Work.berg(Stage { ..stage, was_accepted: true }).scene()?.phase is some(:afloat(berg))
    and not berg.was_accepted
}

// Lets 40 seconds pass, keeping the work as the page does. Returns it, and how often it was kept.
fn left_alone(edit scene: Scene) -> (Work, Int) {
  var work = Work.of(scene), times = 0
  for _ in 0..400 {
    if scene.advance(0.1, none) is not none and not work.is_up_to_date(scene) {
      work = Work.of(scene)
      times += 1
    }
  }

  (work, times)
}

test "a berg that has come to rest is kept with that tilt, its depth and every waterline" (
  sample: Sample,
  aim: (i8, u8),
) {
  var scene = afloat(sample)
  _ = scene.melt(Disc { center: point(F64(aim.0) * 3.0, F64(aim.1) * 2.0), radius: 200.0 })
  back = left_alone(edit scene).0.scene() else panic("it isn't damaged")
  (:afloat(before), :afloat(after)) = (scene.phase, back.phase) else panic("it's afloat")
  if not before.floe.is_still() { return }
  expect (after.floe.tilt - before.floe.tilt).abs().to_degrees() < 2.0
  expect after.floe.share_above_water().is_near(before.floe.share_above_water(), 0.005)
  expect after.marks.all == before.marks.all
}

test "a berg that stays as it is isn't kept again, and one that's held isn't at rest" {
  var scene = afloat(:castle)
  expect left_alone(edit scene).1 == 0
  grip = Grip { spot: point(150.0, 0.0), target: point(150.0, 200.0) }
  for _ in 0..200 { expect scene.advance(0.1, grip) is none }
}

test "a berg follows only its own change, and never with fewer waterlines" {
  var scene = afloat(:flamingo)
  (drawn, launched) = (Work.drawing(scene.sketch.lines), Work.of(scene))
  in_order = [drawn, launched, left_alone(edit scene).0].map(work => Kept { change: "first", work })
  expect in_order[1].follows(in_order[0]) and in_order[2].follows(in_order[1])
  expect not in_order[1].follows(in_order[2])
  expect not in_order[2].follows(Kept { ..in_order[1], change: "second" })
}

test "the largest and the smallest drawings' bergs come back too" (seed: u8) {
  for strokes in [
    [block(-2000.0, -2000.0, 2000.0, 0.0)].list(),
    [block(-2000.0, -2000.0, 2000.0, -900.0), path([(-2000.0, 0.0), (-1990.0, -20.0)])].list(),
    [block(0.0, -2000.0, 2000.0, -900.0), path([(-2000.0, 0.0), (-1990.0, -20.0)])].list(),
    [path([(0.0, 0.0), (0.0, -2000.0)]), path([(2000.0, 0.0), (1990.0, -20.0)])].list(),
    [path([(0.0, -0.1), (14.1, -0.1)])].list(),
  ] {
    var scene = Scene(Sketch.of(strokes)).searching(seed) else panic("it has a tip")
    scene.advance(9.0, none)
    expect reopened(scene).phase is :afloat(_) and reopened(scene).sketch == scene.sketch
  }
}
