import json
import random
import ./fitting { search }
import ./buoyancy { Waterline }
import ./helpers { block, freehand, has_crossing, path, tip_of }
import ./samples { Sample }
import ./sketch { Sketch }

fn launched(sample: Sample) -> Berg {
  Berg.launch(search(tip_of(sample), 1).kept, sample.sketch().lines)
}

test "left alone, an accepted berg keeps every point of its tip where it was drawn" {
  var berg = launched(:rabbit)
  berg.advance(60.0)
  expect tip_of(:rabbit).points.all(spot => (berg.floe.to_world(spot) - spot).length() < 0.001)
}

test "left alone, a rejected berg falls over within a few seconds" {
  var berg = launched(:flamingo)
  berg.advance(4.0)
  expect berg.floe.degrees_from_upright() > 75.0 and not berg.was_accepted
}

// Leaves a drawing's berg alone for 40 seconds, and returns its last tilt.
fn expect_as_judged(sketch: Sketch, seed: Int) -> F64 {
  tip = sketch.tip else return 0.0
  kept = search(tip, seed).kept
  var berg = Berg.launch(kept, sketch.lines)
  berg.advance(40.0)
  if kept.verdict == :floats {
    expect tip.points.all(spot => distance(berg.floe.to_world(spot), spot) < 0.01)
  } else {
    expect kept.verdict == :tips_over and not has_crossing([kept.outline])
    expect berg.floe.degrees_from_upright() > 45.0 and (berg.floe.tilt < 0.0) == (kept.fall() < 0)
  }

  berg.floe.tilt.to_degrees()
}

fn doodled(seed: Int, strokes: Int) -> Sketch {
  var rng = random.new(seed)
  Sketch.of(List.filled_by(strokes, _ => freehand(edit rng)))
}

fn last_tilt(seed: Int, strokes: Int) -> F64 { expect_as_judged(doodled(seed, strokes), seed) }

test "any berg stays as drawn if it was accepted, or else goes over to its weaker side" (
  seed: u32,
  strokes: u8,
) {
  _ = last_tilt(seed, strokes % 4 + 1)
}

// A balloon on a stalk, with a post some way off. Few freehand drawings are rejected, and fewer by
// as little as many of these are.
fn balloon_and_post(height: u8, size: u8, gap: u8) -> Sketch {
  (bottom, side) = (-60.0 - F64(height), 20.0 + F64(size) / 2.0)
  balloon = path([(0.0, bottom), (-side, bottom - side), (side, bottom - side), (0.0, bottom)])
  Sketch.of([balloon, path([(F64(gap) * 2.0, 0.0), (F64(gap) * 2.0, -20.0)])])
}

test "a berg that's top-heavy on a wide base stays as drawn if it was accepted, or else goes over" (
  height: u8,
  size: u8,
  gap: u8,
  seed: u8,
) {
  _ = expect_as_judged(balloon_and_post(height, size, gap), seed)
}

test "a berg falls to the left if that's its weaker side" { expect last_tilt(2334, 2) < -30.0 }

// One of this drawing's undersides would go right over from 3°, but comes back from 1° and 2°.
test "the underside that's shown tipping over isn't one that would sit upright" {
  expect last_tilt(8470, 2).abs() > 45.0
}

// The feet of these two are so far apart that all 13 undersides are wide, and only lean.
test "a rejected berg goes over even if it stands on a wide base" {
  expect last_tilt(213, 2).abs() > 45.0 and last_tilt(1079, 4).abs() > 45.0
}

// The water turns one of this drawing's undersides on at every tilt, but hardly at all near 20°.
test "the underside that's shown tipping over isn't one that would stall on the way" {
  expect last_tilt(225, 2).abs() > 45.0
}

test "a push has to land on the ice or near it, and an accepted berg comes back from one" {
  for sample in [Sample.castle, Sample.rabbit, Sample.whale] {
    var berg = launched(sample)
    edge = berg.floe.rings.value[0].max_by(spot => spot.x) else panic("a berg has corners")
    expect berg.push(edge + point(30.0, 0.0), 20.0) is none and berg.floe.is_still()
    expect berg.push(edge + point(10.0, 0.0), 20.0) is not none
    berg.advance(1.0)
    expect berg.floe.degrees_from_upright() > 3.0
    berg.advance(30.0)
    expect berg.floe.degrees_from_upright() < 0.1
  }
}

test "a berg that swings back from a push has no stripe where it turned" {
  var berg = Berg.launch(search(tip_of(:whale), 26).kept, [])
  _ = berg.push(left_edge_of(berg), 20.0)
  for _ in 0..600 { berg.advance(0.05) }
  expect berg.floe.degrees_from_upright() < 0.1
  expect berg.stripes().is_empty() and not berg.has_resettled()
}

fn left_edge_of(berg: Berg) -> Point {
  berg.floe.to_world(berg.floe.rings.value[0].min_by(spot => spot.x) else panic("it has corners"))
}

// Draws a few freehand strokes, and then pushes or bites the left edge of their berg.
fn expect_true_waterlines(seed: Int, is_bitten: Bool) {
  tip = doodled(seed, seed % 4 + 1).tip else return
  var berg = Berg.launch(search(tip, seed).kept, [])
  if is_bitten {
    _ = berg.melt(Disc { center: left_edge_of(berg), radius: berg.floe.size() * 0.3 })
  } else {
    _ = berg.push(left_edge_of(berg), 20.0)
  }

  earlier = berg.marks.all.size
  for _ in 0..300 { berg.advance(0.2) }
  for mark in berg.marks.all[earlier..] {
    var floe = Floe(berg.floe.rings.value, mark.waterline)
    floe.advance(20.0)
    expect (floe.tilt - mark.waterline.tilt).abs().to_degrees() < 2.0
  }

  // Unless it's still creeping, its place is marked, to the 4° at which two lines count as one.
  var later = copy berg.floe
  later.advance(20.0)
  expect (later.tilt - berg.floe.tilt).abs().to_degrees() > 0.1
    or berg.marks.all.any(mark => (mark.waterline.tilt - berg.floe.tilt).abs().to_degrees() < 4.5)
}

test "a berg that's let go at any waterline it has been marked with stays there" (
  seed: u32,
  is_bitten: Bool,
) {
  set_time_limit(2m)
  expect_true_waterlines(seed, is_bitten)
}

// Draws a brush of radius 50 straight down through the berg, and returns what came loose.
fn slice(edit berg: Berg, x: F64) -> List<Floe> {
  var loose = List<Floe>()
  for y in -400..1200 by 20 {
    if berg.melt(Disc { center: point(x, F64(y)), radius: 50.0 }) is :shrank(pieces) {
      loose.extend(pieces)
    }
  }

  loose
}

test "a piece that's cut off comes loose, and the rest stays put until time passes" {
  var berg = launched(:castle)
  [piece] = slice(edit berg, 300.0) else panic("one piece should come loose")
  expect piece.bounds().low.x > 300.0 and berg.floe.bounds().high.x < 255.0
  expect tip_of(:castle).points.all(spot => (berg.floe.to_world(spot) - spot).length() < 1e-6)
  expect 0.6 < berg.share_left() < 0.9
}

test "melting both flanks rolls the berg over, and it still floats with a tenth showing" {
  var berg = launched(:castle)
  _ = slice(edit berg, 300.0)
  _ = slice(edit berg, -340.0)
  berg.advance(40.0)
  expect berg.floe.degrees_from_upright() > 45.0
  expect berg.floe.share_above_water().is_near(0.1, 1e-4)
}

test "the brush melts where it is in the world, however the berg lies" {
  var berg = launched(:flamingo)
  berg.advance(20.0)
  place = berg.floe.position + point(60.0, 0.0)
  expect berg.melt(Disc { center: place, radius: 20.0 }) is :shrank([])
  expect not covers(berg.floe.rings.value, berg.floe.to_ice(place))
  expect berg.melt(Disc { center: point(0.0, -2000.0), radius: 20.0 }) is :missed
  expect berg.melt(Disc { center: place, radius: 2000.0 }) is :vanished([])
}

test "however it's melted, a berg stays sound and afloat" (dabs: [(i8, u8); 40]) {
  var berg = launched(:whale)
  for (x, y) in dabs {
    before = berg.floe.bulk.area
    brush = Disc { center: point(F64(x) * 4.0, F64(y) * 3.0 - 100.0), radius: 90.0 }
    if berg.melt(brush) is :shrank(loose) {
      expect berg.floe.bulk.area + loose.sum(piece => piece.bulk.area) < before
    }

    berg.advance(0.1)
  }

  berg.advance(20.0)
  expect not has_crossing(berg.floe.rings.value)
  expect berg.floe.share_above_water().is_near(0.1, 0.005)
}

test "a saved stage comes back with the same ice, pose, grooves and stripes" {
  var berg = launched(:castle)
  _ = slice(edit berg, 300.0)
  for _ in 0..200 { berg.advance(0.1) }
  back = reopened(berg)
  expect back.floe.rings == berg.floe.rings and back.grooves == berg.grooves
  expect back.floe.tilt == berg.floe.tilt
    and back.floe.position.y.is_near(berg.floe.position.y, 1e-9)
  expect back.stripes() == berg.stripes() and back.stripes().size == 1
  expect back.share_left() == berg.share_left() and back.was_accepted
  expect back.stage().looks_like(berg.stage())
    and not back.stage().looks_like(launched(:castle).stage())
}

fn reopened(berg: Berg) -> Berg {
  Berg.from_stage(json.decode<Stage>(json.encode(berg.stage()))) else panic("it's sound")
}

test "a rejected berg that was saved as it was launched still falls when it's opened" {
  var back = reopened(launched(:flamingo))
  back.advance(4.0)
  expect back.floe.degrees_from_upright() > 75.0
}

test "a rejected berg goes over in good time, at whatever moment it was saved" (
  shape: (u8, u8, u8),
  seed: u8,
) {
  kept = search(balloon_and_post(shape.0, shape.1, shape.2).tip else return, seed).kept
  if kept.verdict == :floats { return }
  var berg = Berg.launch(kept, [])
  for seconds in [0.0, 0.02, 0.3, 1.0, 2.0] {
    berg.advance(seconds)
    var back = reopened(berg)
    back.advance(15.0)
    expect back.floe.degrees_from_upright() > 45.0
  }
}

// The work in hand is kept whenever a berg lies still, as it may at the start of a slow fall.
test "a rejected berg that was kept as it lingered goes over in good time" (
  shape: (u8, u8, u8),
  seed: u8,
) {
  kept = search(balloon_and_post(shape.0, shape.1, shape.2).tip else return, seed).kept
  if kept.verdict == :floats { return }
  var berg = Berg.launch(kept, [])
  for _ in 0..150 {
    if berg.advance(0.1) is none { continue }
    var back = reopened(berg)
    back.advance(15.0)
    expect back.floe.degrees_from_upright() > 45.0
    if berg.floe.degrees_from_upright() > 45.0 { return }
  }
}

// Something that a visitor does, at a place near the middle of the berg.
type Play = dab(i8, i8) | cut(i8) | tap(i8) | rest

fn play(edit berg: Berg, action: Play) {
  middle = berg.floe.position
  match action {
    :dab(x, y) => _ = berg.melt(Disc { center: middle + point(F64(x), F64(y)) * 3.0, radius: 70.0 })
    :cut(x) => _ = slice(edit berg, middle.x + F64(x) * 3.0)
    :tap(x) => _ = berg.push(middle + point(F64(x) * 3.0, 0.0), 20.0)
    :rest => for _ in 0..80 { berg.advance(0.1) }
  }

  berg.advance(0.1)
}

test "whatever was done to a berg, it can be saved, and opens looking the same" (
  sample: Sample,
  actions: [Play; 8],
) {
  var berg = launched(sample)
  for action in actions {
    play(edit berg, action)
    back = reopened(berg)
    expect back.floe.rings == berg.floe.rings and back.grooves == berg.grooves
    expect back.floe.tilt == berg.floe.tilt
      and back.floe.position.y.is_near(berg.floe.position.y, 1e-9)
    expect back.share_left() == berg.share_left() and back.was_accepted == berg.was_accepted
    expect back.stripes().map(stripe => stripe.mark) == berg.stripes().map(stripe => stripe.mark)
    for i, stripe in back.stripes() {
      expect stripe.strength.is_near(berg.stripes()[i].strength, 1e-9)
    }
  }
}

fn floes_at(floes: [Floe], place: Point) -> Int {
  floes.count(floe => covers(floe.rings.value, floe.to_ice(place)))
}

test "however a berg lies, the brush takes what's under it and leaves the rest where it is" (
  sample: Sample,
  actions: [Play; 4],
  aim: (i8, i8),
  size: u8,
) {
  var berg = launched(sample)
  for action in actions { play(edit berg, action) }
  before = copy berg.floe
  brush = Disc {
    center: before.position + point(F64(aim.0), F64(aim.1)) * 2.0,
    radius: 20.0 + F64(size),
  }

  floes = match berg.melt(brush) {
    :missed => [berg.floe].list()
    :shrank(loose) => loose + [berg.floe]
    :vanished(loose) => loose
  }

  // A crumb, of less than three parts in ten thousand of the first berg, goes with the bite.
  left = bite(before.rings.value, Disc { ..brush, center: before.to_ice(brush.center) }) else []
  crumbs = pieces_of(left)
    .filter(piece => bulk_of(piece).area < berg.first_area * 0.0003)
    .map(piece => before.part(piece))
  room = before.bounds().grown(20.0)
  for i in 0..1600 {
    place = room.low + room.size().times(point(F64(i % 40) + 0.37, F64(i / 40) + 0.41) / 40.0)
    if distance(place, brush.center) < brush.radius * 0.95 {
      expect floes_at(floes, place) == 0
    } else if distance(place, brush.center) > brush.radius {
      expect floes_at(floes, place) + floes_at(crumbs, place) == floes_at([before], place)
    }
  }
}

fn expect_drawing_comes_back(sketch: Sketch) {
  berg = Berg.launch(search(sketch.tip else return, 1).kept, sketch.lines)
  expect Sketch.from_lines(reopened(berg).grooves.value) == sketch
}

test "any freehand drawing can be saved, and comes back with the same lines and ice" (seed: u16) {
  var rng = random.new(seed)
  expect_drawing_comes_back(Sketch.of(List.filled_by(5, _ => freehand(edit rng))))
}

test "a drawing that runs off the sheet and into the sea can be saved, and comes back the same" {
  expect_drawing_comes_back(Sketch.of([path([(-9e3, 70.0), (-9e3, -9e3), (-1900.0, -9e3)])]))
}

test "a damaged stage is refused" {
  stage = launched(:castle).stage()
  expect Berg.from_stage(stage) is not none
  for damaged in [
    Stage { ..stage, rings: [] },
    Stage { ..stage, rings: stage.rings + [[]] },
    Stage { ..stage, rings: [stage.rings[0].reversed()] },
    Stage { ..stage, grooves: [[point(F64.nan(), 0.0)]] },
    Stage { ..stage, grooves: [[point(0.0, F64.nan())]] },
    Stage { ..stage, grooves: [[]] },
    Stage { ..stage, grooves: [[point(0.0, -50.0), point(0.0, 2002.0)]] },
    Stage { ..stage, grooves: [[point(0.0, -50.0), point(90_000.0, -90_000.0)]] },
    Stage { ..stage, first_area: 0.0 },
  ] {
    expect Berg.from_stage(damaged) is none
  }
}

// A raft that's 200 by 50, and floats with 5 showing when it's level.
fn raft_at(degrees: F64, level: F64 = 0.0) -> Berg {
  Berg.from_stage(Stage {
    rings: [block(-100.0, -5.0, 100.0, 45.0)],
    waterline: Waterline { tilt: degrees.to_radians(), level },
    grooves: [],
    marks: [],
    first_area: 10_000.0,
    was_accepted: true,
  }) else panic("it's sound")
}

test "a berg can be stood up from more than 10°, however often it has gone round" {
  for degrees in [0.0, 9.9, -9.9, 355.0, -729.0] { expect not raft_at(degrees).can_stand_up() }
  for degrees in [10.1, -10.1, 180.0, 349.0, 731.0] { expect raft_at(degrees).can_stand_up() }
}

test "a berg is stood up the short way round, and is let go level and at rest after a second" {
  (degrees, halfway) = each((70.0, 35.0), (-170.0, -85.0), (190.0, -85.0), (-680.0, 20.0))
  var berg = raft_at(degrees, level: -30.0)
  x = berg.floe.position.x
  berg.stand_up()
  expect berg.advance(0.5) is none and berg.floe.tilt.to_degrees().is_near(halfway, 1e-9)

  // Asking again doesn't start it over.
  expect not berg.can_stand_up()
  berg.stand_up()
  expect berg.advance(0.49) is none and berg.advance(0.25) == :stood_up and berg.turn is none
  expect berg.floe.tilt == 0.0 and distance(berg.floe.position, point(x, 20.0)) < 1e-6
  expect berg.floe.velocity == point(0.0, 0.0) and berg.floe.spin == 0.0
}

test "a berg that's being stood up can't be pushed, pulled or melted" {
  var berg = raft_at(70.0)
  berg.stand_up()
  var left_alone = copy berg
  for _ in 0..4 {
    middle = berg.floe.position
    expect berg.push(middle, 20.0) is none
    expect berg.melt(Disc { center: middle, radius: 20.0 }) is :missed
    berg.advance(0.25, grip: Grip { spot: point(90.0, 0.0), target: point(0.0, 900.0) })
    left_alone.advance(0.25)
    expect berg.floe == left_alone.floe
  }

  expect berg.push(berg.floe.position, 20.0) is not none
  expect berg.melt(Disc { center: berg.floe.position, radius: 20.0 }) is :shrank(_)
}

// Stands it up a frame at a time, and checks each frame against the last.
fn expect_clean_turn(edit berg: Berg, frame: F64) {
  before = copy berg
  berg.stand_up()
  berg.advance(1e-6)
  expect distance(berg.floe.position, before.floe.position) < 0.01
  var seconds = 0.0
  while berg.turn is not none {
    tilt = berg.floe.degrees_from_upright()
    event = berg.advance(frame)
    expect if berg.turn is none { event == :stood_up } else { event is none }
    seconds += frame
    expect berg.floe.degrees_from_upright() <= tilt and seconds < 1.001 + frame
    expect berg.floe.rings == before.floe.rings and berg.grooves == before.grooves
    expect berg.marks.all == before.marks.all and berg.share_left() == before.share_left()
  }

  expect seconds > 0.999 and berg.floe.tilt == 0.0
  expect berg.floe.share_above_water().is_near(0.1, 1e-6)
}

test "whatever was done to a berg, it stands up with no jump, and with its ice and waterlines" (
  sample: Sample,
  actions: [Play; 4],
  frame: u8,
) {
  var berg = launched(sample)
  _ = slice(edit berg, 150.0)
  berg.advance(2.0)
  for action in actions {
    play(edit berg, action)
    if berg.can_stand_up() { expect_clean_turn(edit berg, F64(frame) / 1100.0 + 0.01) }
  }
}

test "stillness from before a turn doesn't count toward a waterline after it" {
  var berg = raft_at(180.0, level: -40.0)
  berg.advance(0.7)
  expect_clean_turn(edit berg, 0.1)
  berg.advance(0.7)
  expect berg.marks.all.is_empty()
  berg.advance(0.2)
  expect berg.marks.all.size == 1
}

test "a rejected berg that's stood up goes over again" (shape: (u8, u8, u8), seed: u8) {
  kept = search(balloon_and_post(shape.0, shape.1, shape.2).tip else return, seed).kept
  if kept.verdict == :floats { return }
  var berg = Berg.launch(kept, [])
  berg.advance(15.0)
  expect_clean_turn(edit berg, 0.25)
  berg.advance(15.0)
  expect berg.floe.degrees_from_upright() > 45.0
}
