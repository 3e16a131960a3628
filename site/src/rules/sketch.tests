import random
import ./camera { Camera }
import ./dot { shortest_stroke }
import ./helpers { block, freehand, has_crossing, path, scribble, tip_of }
import ./line { bridge_between, length_of, simplified }
import ./plane { Bounds, point }
import ./samples { Sample }
import ./sheet { could_be_drawn }
import ./skyline { skyline }
import ./shape { bulk_of, covers }
import ./sliding { shifted }

fn is_ice(sketch: Sketch, x: F64, y: F64) -> Bool { is_on(sketch.tip, [point(x, y)]) }

// A line is covered from end to end if its corners are inside the outline, and the outline comes
// near it nowhere. The pen reaches 4 to each side, and the grid may shave a little off that.
fn covers_all_along(outline: Line, lines: [Line]) -> Bool {
  lines.all(line => line.all(spot => covers([outline], point(spot.x, min(spot.y, -0.01)))))
    and bridge_between(lines, [outline], 3.0) is none
}

test "a line isn't covered if it crosses the sky between its corners, or grazes it" {
  notched = path([(0.0, 0.0), (0.0, -90.0), (50.0, -40.0), (100.0, -90.0), (100.0, 0.0)])
  for (y, is_covered) in [(-30.0, true), (-38.0, false), (-50.0, false)] {
    expect covers_all_along(notched, [path([(10.0, y), (90.0, y)])]) == is_covered
  }
}

fn covers_its_lines(sketch: Sketch) -> Bool {
  tip = sketch.tip else return sketch.lines.is_empty()
  covers_all_along(tip.points, sketch.lines)
}

fn hut() -> Line {
  path([(0.0, 0.0), (0.0, -100.0), (200.0, -100.0), (200.0, 0.0)])
}

test "an outline is filled, out to the edge of the pen" {
  sketch = Sketch.of([hut()])
  tip = sketch.tip else panic("a hut is a tip")
  expect is_ice(sketch, -3.9, -50.0) and not is_ice(sketch, -4.1, -50.0)

  // Each foot flares out to the next node of the grid.
  expect tip.left_foot() == -6.0 and tip.right_foot() == 206.0
  expect bulk_of([tip.points]).area.is_near(208.0 * 104.0, 60.0)
}

test "a hill that stops in the air goes down to the sea, whichever way it's drawn" {
  hill = path([(0.0, -60.0), (100.0, -150.0), (200.0, -60.0)])
  for sketch in [Sketch.of([hill]), Sketch.of([hill.reversed()])] {
    expect is_ice(sketch, 100.0, -10.0) and not is_ice(sketch, 20.0, -140.0)
  }
}

test "three strokes that nearly meet make one shape" {
  wall = path([(0.0, -8.0), (0.0, -100.0)])
  roof = path([(15.0, -105.0), (190.0, -105.0)])
  other_wall = path([(200.0, -92.0), (200.0, -12.0)])
  expect not is_ice(Sketch.of([wall, roof]), 100.0, -50.0)
  expect is_ice(Sketch.of([wall, roof, other_wall]), 100.0, -50.0)
}

test "a whisker sticks out, with nothing under it" {
  sketch = Sketch.of([hut(), path([(150.0, -60.0), (300.0, -60.0)])])
  expect is_ice(sketch, 280.0, -60.0) and not is_ice(sketch, 280.0, -30.0)
}

test "a loop in the sky gets a stalk" {
  sketch = Sketch.of([
    path([(0.0, -200.0), (50.0, -150.0), (0.0, -100.0), (-50.0, -150.0), (-5.0, -195.0)]),
  ])
  expect is_ice(sketch, 0.0, -150.0) and is_ice(sketch, 0.0, -40.0)
  expect not is_ice(sketch, 30.0, -40.0)
}

test "two hills keep the sea between them" {
  sketch = Sketch.of([hut(), hut().map(spot => spot + point(300.0, 0.0))])
  expect is_ice(sketch, 100.0, -5.0) and is_ice(sketch, 400.0, -5.0)
  expect not is_ice(sketch, 250.0, -1.0)
}

test "a dot can be an eye, but not a berg" {
  var sketch = Sketch.of([hut()])
  before = sketch.tip
  sketch.add_stroke([point(50.0, -50.0)])
  expect sketch.lines.size == 2 and sketch.tip == before
  expect sketch.add_stroke([point(300.0, -50.0)]) fails Refusal.too_small
}

test "only what's above the water is kept" {
  var sketch = Sketch()
  expect sketch.add_stroke(block(0.0, 10.0, 90.0, 90.0)) fails Refusal.under_water
  sketch.add_stroke(path([(-50.0, 50.0), (50.0, -50.0), (150.0, 50.0)]))
  expect sketch.lines == [path([(0.0, 0.0), (50.0, -50.0), (100.0, 0.0)])]
}

test "any scribbles make one clean outline round the whole of every line" (
  strokes: [[(u8, u8); 6]; 3],
) {
  sketch = Sketch.of(strokes.map(steps => scribble(steps)))
  expect (sketch.tip is none) == sketch.lines.is_empty()
  tip = sketch.tip else return
  expect not has_crossing([tip.points])
  expect covers_its_lines(sketch)
}

test "each sample's tip covers the whole of every line" {
  for sample in Sample.all {
    expect covers_all_along(tip_of(sample).points, sample.strokes())
  }
}

// The other tests go by the lines that a sketch kept. This one goes by where the pen went.
test "wherever the pen went above the water is ice" (seed: u16) {
  var rng = random.new(seed)
  strokes = List
    .filled_by(3, _ => freehand(edit rng))
    .filter(stroke => not parts_of(stroke).any(part => is_dot(part)))
  sketch = Sketch.of(strokes)
  for stroke in strokes {
    for i in 1..stroke.size {
      for spot in [stroke[i - 1], stroke[i - 1].mix(stroke[i], 0.5), stroke[i]] {
        if spot.y < -1.0 { expect is_ice(sketch, spot.x, spot.y) }
      }
    }
  }
}

test "a stroke stops at the edge of the sheet" {
  sketch = Sketch.of([path([(0.0, 0.0), (0.0, -90.0), (1e9, -90.0)])])
  expect sketch.lines == [path([(0.0, 0.0), (0.0, -90.0), (2000.0, -90.0)])]
}

// These take pixels of a 1280 by 800 window, where the sea is at about 548.
fn on_screen(pixels: [(Int, Int)]) -> Line {
  camera = Camera.for_drawing(point(1280.0, 730.0))
  pixels.map(((x, y)) => camera.to_world(point(F64(x), F64(y))))
}

fn every_order(strokes: [Line]) -> List<List<Line>> {
  first = strokes.first() else return [[]]
  every_order(strokes[1..])
    .flat_map(rest => List.filled_by(strokes.size, at => rest[..at] + [first] + rest[at..]))
}

// Draws the strokes in every order.
fn expect_ice(strokes: [Line], ice: [(Int, Int)] = [], sky: [(Int, Int)] = []) {
  for order in every_order(strokes) {
    sketch = Sketch.of(order)
    for spot in on_screen(ice) { expect is_ice(sketch, spot.x, spot.y) }
    for spot in on_screen(sky) { expect not is_ice(sketch, spot.x, spot.y) }
  }
}

fn walls() -> Line { on_screen([(540, 560), (540, 400), (740, 400), (740, 560)]) }
fn lone_hill() -> Line { on_screen([(500, 450), (640, 330), (780, 450)]) }
fn arms() -> Line { on_screen([(540, 330), (740, 330)]) }

test "a roof that lies on walls has sky under both eaves, whichever corner it's begun at" {
  roof = on_screen([(480, 400), (640, 280), (800, 400), (480, 400)])
  from_right = on_screen([(800, 400), (480, 400), (640, 280), (800, 400)])
  for strokes in [[walls(), roof], [walls(), from_right]] {
    expect_ice(strokes, ice: [(640, 480), (640, 350)], sky: [(510, 480), (770, 480)])
  }
}

test "a beam that lies on walls has sky under both ends" {
  expect_ice([walls(), on_screen([(480, 400), (800, 400)])], sky: [(510, 480), (770, 480)])
}

test "a beam is held across a fingertip's gap, and any higher it stands alone" {
  expect_ice([walls(), on_screen([(480, 378), (800, 378)])], ice: [(790, 378)], sky: [(510, 480)])
  expect_ice([walls(), on_screen([(480, 374), (800, 374)])], ice: [(510, 480), (770, 480)])
}

test "a stick person has sky under the arms, and ice between the legs" {
  body = on_screen([(640, 260), (640, 440)])
  (left, right) = (on_screen([(640, 440), (580, 560)]), on_screen([(640, 440), (700, 560)]))
  expect_ice([body, left, right, arms()], ice: [(640, 520)], sky: [(570, 420), (710, 420)])
}

test "a head has sky under its chin, even if it's drawn before the body" {
  head = on_screen([(720, 420), (700, 300), (860, 300), (860, 430), (720, 420)])
  expect_ice([head, walls()], ice: [(800, 350)], sky: [(800, 490)])
}

test "arms that stand alone are propped up, until a post holds them" {
  expect_ice([arms()], ice: [(570, 420)])
  expect_ice([arms(), on_screen([(640, 560), (640, 250)])], sky: [(570, 420)])
}

test "a hill in the air is filled, and the streamer that it carries isn't" {
  streamer = on_screen([(640, 330), (640, 230), (860, 230)])
  expect_ice([lone_hill(), streamer], ice: [(640, 500), (520, 500)], sky: [(820, 400), (720, 290)])
}

test "a sun's stalk stands on the roof, and leaves the sky under the eave" {
  roof = on_screen([(480, 400), (640, 280), (800, 400), (480, 400)])
  sun = on_screen([(790, 140), (830, 180), (790, 220), (750, 180), (790, 140)])
  expect_ice([walls(), roof, sun], ice: [(790, 180), (790, 300)], sky: [(770, 480), (790, 480)])
}

test "two ears that meet each other are both held across a gap" {
  ears = [on_screen([(640, 385), (560, 300)]), on_screen([(640, 385), (800, 300)])]
  expect_ice(ears + [walls()], ice: [(640, 392)], sky: [(600, 375), (770, 480)])
}

test "a gap between two towers is left open, since neither needs the other" {
  tower = on_screen([(900, 560), (900, 450), (755, 420), (900, 390), (980, 390), (980, 560)])
  expect_ice([walls(), tower], ice: [(940, 480)], sky: [(747, 420), (820, 500)])
}

test "a hill with one foot in the sea keeps its fill under a flag, until a post holds it" {
  hill = on_screen([(500, 560), (640, 330), (780, 450)])
  expect_ice([hill, on_screen([(640, 330), (640, 230), (860, 230)])], ice: [(700, 500)], sky: [
    (820, 400),
  ])
  expect_ice([hill, on_screen([(640, 560), (640, 330)])], ice: [(600, 500)], sky: [(700, 500)])
}

test "a hill stays filled with grass at the foot that's in the sea, on either side" {
  hill = on_screen([(440, 550), (640, 250), (840, 480)])
  grass = [on_screen([(430, 550), (415, 505)]), on_screen([(425, 550), (395, 515)])]
  for blades in 1..=2 {
    strokes = grass[..blades] + [hill]
    mirrored = strokes.map(line => line.map(spot => point(-spot.x, spot.y)))
    expect_ice(strokes, ice: [(640, 450), (800, 520)])
    expect_ice(mirrored, ice: [(640, 450), (480, 520)])
  }
}

test "a hill stays filled beside a reed that crosses its foot, under a flag, or with a twin" {
  hill = on_screen([(640, 550), (740, 250), (940, 480)])
  reed = on_screen([(643, 550), (660, 250)])
  flag = on_screen([(740, 250), (740, 150), (1000, 150)])
  expect_ice([hill, reed, flag], ice: [(900, 520)], sky: [(980, 300), (680, 300)])
  expect_ice([hill, hill.map(spot => point(-spot.x, spot.y))], ice: [(900, 520), (380, 520)])
}

test "two leaning posts that share a foot are only lines" {
  posts = [on_screen([(640, 550), (500, 300)]), on_screen([(640, 550), (780, 300)])]
  expect_ice(posts, ice: [(570, 425), (710, 425)], sky: [(540, 500), (740, 500), (640, 400)])
}

test "a leg that meets a hook higher up does hold it" {
  hook = on_screen([(600, 560), (600, 300), (760, 300), (760, 380)])
  expect_ice([hook], ice: [(720, 480)])
  expect_ice([hook, on_screen([(680, 560), (680, 300)])], ice: [(640, 480)], sky: [(720, 480)])
}

test "a leaning post and a bent neck have sky under what they carry" {
  expect_ice([on_screen([(540, 560), (700, 250)]), arms()], sky: [(680, 315), (680, 420)])
  neck = on_screen([(500, 560), (500, 200), (700, 200), (700, 330)])
  head = on_screen([(640, 280), (760, 280), (760, 380), (640, 380), (640, 280)])
  expect_ice([neck, head], ice: [(700, 360)], sky: [(570, 300), (670, 450), (700, 450)])
}

test "a face in the sky gets one stalk, and none for its mouth or its leaf" {
  head = on_screen([(640, 340), (500, 240), (640, 140), (780, 240), (640, 340)])
  mouth = on_screen([(590, 250), (640, 280), (690, 250)])
  leaf = on_screen([(650, 450), (760, 420)])
  expect_ice([head, mouth, leaf], ice: [(640, 500), (705, 435)], sky: [
    (610, 400), (670, 400), (700, 500),
  ])
}

test "a hill's fill holds a whisker up, but a stalk that passes through a hill doesn't" {
  whisker = on_screen([(700, 490), (900, 490)])
  expect_ice([lone_hill(), whisker], ice: [(640, 520), (880, 490)], sky: [(850, 520)])
  sun = on_screen([(640, 260), (540, 190), (640, 120), (740, 190), (640, 260)])
  expect_ice([lone_hill(), sun], ice: [(520, 500), (760, 500), (640, 295)])
}

test "a gap between a stroke and its own hill's fill is closed" {
  handle = on_screen([(710, 390), (880, 390), (880, 490), (795, 490)])
  expect_ice([lone_hill(), handle], ice: [(830, 440)], sky: [(830, 520)])
}

test "a dot changes no prop, and gets a stalk if its ice goes from under it" {
  var sketch = Sketch.of([lone_hill()])
  before = sketch.tip
  sketch.add_stroke(on_screen([(510, 460)]))
  expect sketch.tip == before

  sketch = Sketch.of([arms(), on_screen([(570, 420)]), on_screen([(640, 560), (640, 250)])])
  expect sketch.lines.size == 3 and sketch.lines.all(line => is_on(sketch.tip, line))
  expect not is_on(sketch.tip, on_screen([(570, 380), (600, 480), (710, 420)]))
}

type Slant = level | upright | rising | falling
type Reach = u8 where it <= 2

// A straight stroke through some spot that's already drawn, which reaches this many squares each
// way.
data Branch { through: u8, slant: Slant, back: Reach, ahead: Reach }

// On squares this large, two strokes either meet or are well over a fingertip apart.
const square = 80.0

// A post on the sea, and strokes that are each held up by an earlier one.
fn scaffold(branches: [Branch]) -> List<Line> {
  var spots = path([(0.0, -square), (0.0, -2.0 * square), (0.0, -3.0 * square)])
  var strokes: List<Line> = [[point(0.0, 0.0), spots[2]]]
  for branch in branches {
    step = match branch.slant {
      :level => point(square, 0.0)
      :upright => point(0.0, square)
      :rising => point(square, -square)
      :falling => point(square, square)
    }

    start = spots[Int(branch.through) % spots.size] - step * F64(branch.back)
    stroke = List.filled_by(max(branch.back + branch.ahead, 1) + 1, i => start + step * F64(i))
    spots.append(stroke.filter(spot => spot.y < 0.0))
    strokes.push(stroke)
  }

  strokes
}

// Looks in each of the four triangles that strokes can cut a square into.
fn expect_only_what_is_drawn(strokes: [Line]) {
  sketch = Sketch.of(strokes)
  bare: List<Line> = [skyline(sketch.lines)]
  for column in -8..8 {
    for row in 1..=8 {
      for within in path([(0.5, 0.2), (0.8, 0.5), (0.5, 0.8), (0.2, 0.5)]) {
        spot = (point(F64(column), F64(-row)) + within) * square
        expect is_ice(sketch, spot.x, spot.y) == covers(bare, spot)
      }
    }
  }
}

test "strokes that are held up make just the ice that they draw or enclose" (
  branches: [Branch; 5],
  seed: u8,
) {
  var strokes = scaffold(branches), rng = random.new(seed)
  rng.shuffle(edit strokes)
  expect_only_what_is_drawn(strokes)
}

test "a stalk closes nothing in, whether it meets held-up strokes, grazes them or misses" (
  branches: [Branch; 5],
  column: Reach,
  offset: u8,
) {
  strokes = scaffold(branches)
  x = F64(column) * square + [0.0, 6.0, 9.0, 28.0, -6.0, -28.0][offset % 6]
  y = Bounds.around_all(strokes).low.y - square
  expect_only_what_is_drawn(
    strokes + [path([(x, y + 8.0), (x - 8.0, y), (x + 8.0, y), (x, y + 8.0)])]
  )
}

// A number from `low` up to `high`.
fn between(edit rng: random.Rng, low: F64, high: F64) -> F64 { low + rng.float() * (high - low) }

// One foot is in the sea at x = 0, and the other end hangs in the air on the right.
fn any_hill(edit rng: random.Rng) -> Line {
  peak = point(between(edit rng, 20.0, 150.0), between(edit rng, -300.0, -120.0))
  end = point(peak.x + between(edit rng, 60.0, 150.0), between(edit rng, peak.y + 30.0, -60.0))
  [point(0.0, between(edit rng, -20.0, 0.0)), peak, end]
}

// A stroke that stands in the sea. It starts at the hill's foot and goes anywhere, or it starts far
// off and hangs beside that foot, so that its prop comes down there.
fn any_neighbor(edit rng: random.Rng) -> Line {
  foot = point(between(edit rng, -20.0, 20.0), between(edit rng, -20.0, 0.0))
  if rng.below(4) == 0 {
    return path([
      (-500.0, 0.0),
      (-250.0, -300.0),
      (-foot.x.abs(), between(edit rng, -280.0, -60.0)),
    ])
  }

  reach = between(edit rng, 40.0, 400.0)
  [foot] + List.filled_by(1 + rng.below(2), _ => {
    point(between(edit rng, -reach, reach), between(edit rng, -reach / 2.0, -1.0))
  })
}

// Spots all along a line, wherever it's more than a fingertip above the water.
fn spots_higher_up(line: Line) -> List<Point> {
  List
    .filled_by(
      line.size - 1,
      i => List.filled_by(101, j => line[i].mix(line[i + 1], F64(j) / 100.0)),
    )
    .flat_map(spots => spots)
    .filter(spot => spot.y < -22.0)
}

fn meet_higher_up(line: Line, other: Line) -> Bool {
  spots = spots_higher_up(other)
  spots_higher_up(line).any(spot => spots.any(each => (each - spot).length() < 26.0))
}

test "whatever meets a hill only at a foot that's in the sea takes none of its ice" (seed: u16) {
  var rng = random.new(seed)
  hill = any_hill(edit rng)
  neighbor = List.filled_by(20, _ => any_neighbor(edit rng)).first_where(line => {
    touches = bridge_between([line], [hill], 8.0) is not none
    (touches or line[0].x == -500.0) and not meet_higher_up(line, hill)
  }) else return

  side = point(if seed % 2 == 0 { 1.0 } else { -1.0 }, 1.0)
  sketch = Sketch.of([hill, neighbor].map(line => line.map(spot => spot.times(side))))
  for spot in spots_higher_up(hill) {
    for share in [0.05, 0.5, 0.95] { expect is_ice(sketch, spot.x * side.x, spot.y * share) }
  }
}

// A stroke of two to four corners, which may be closed. They're spread widely enough that some
// strokes meet, some nearly do, and some are alone, and coarsely enough that there are ties.
data Doodle { place: (u8, u8), corners: [(u8, u8); 4], kind: u8 }

fn Doodle.line(self) -> Line {
  origin = point(F64(@place.0 % 32), F64(-Int(@place.1 % 32))) * 10.0
  line = @corners[..2 + Int(@kind % 3)].map(
    ((x, y)) => origin + point(F64(x % 16), F64(y % 16) - 10.0) * 10.0
  )
  if @kind % 2 == 0 { line } else { line + [line[0]] }
}

test "dots aside, the same strokes make the same ice in every order" (doodles: [Doodle; 4]) {
  strokes = doodles
    .map(doodle => doodle.line())
    .filter(stroke => parts_of(stroke).all(part => length_of(part) >= shortest_stroke))
  tip = Sketch.of(strokes).tip
  for order in every_order(strokes) { expect Sketch.of(order).tip == tip }
}

// Checks that each drag carries every corner of the ice along with it.
fn expect_ice_goes_along(lines: [Line], drags: [F64]) {
  var sketch = Sketch.from_lines(lines.list()), moved = 0.0
  outline = (sketch.tip else return).points
  for across in drags {
    sketch = Sketch.from_lines(shifted(sketch.lines, point(across, 0.0)))
    moved += across
    tip = sketch.tip else panic("it still shows")
    expect tip.points.size == outline.size
    for i, spot in outline {
      expect (tip.points[i] - spot - point(moved, 0.0)).length() < 1e-8
    }
  }
}

// Some are sunk. At these scales, gaps are exactly a fingertip, a touch or a dot, or any size.
test "moving a drawing sideways moves all of its ice, and changes none of it" (
  doodles: [Doodle; 4],
  scale: u8,
  drags: [i8; 3],
) {
  size = [1.0, 0.2, 1.1, 1.4, 0.8, 400.0 / 443.5][scale % 6]
  lines = doodles.map(doodle => doodle.line().map(spot => (spot - point(160.0, 0.0)) * size))
  expect_ice_goes_along(lines, drags.map(drag => F64(drag) * 3.7))
}

test "moving a freehand drawing or a sample sideways changes none of its ice" (
  seed: u16,
  sample: Sample,
) {
  var rng = random.new(seed)
  drags = List.filled_by(2, _ => between(edit rng, -500.0, 500.0))
  expect_ice_goes_along(Sketch.of(List.filled_by(4, _ => freehand(edit rng))).lines, drags)
  expect_ice_goes_along(sample.sketch().lines, drags)
}

test "a hill in the air is filled under the same slope, however it's lifted or slid" (
  seed: u16,
  unevenness: u8,
) {
  var rng = random.new(seed)
  foot = between(edit rng, -100.0, -30.0)
  peak = point(between(edit rng, -200.0, 200.0), foot - between(edit rng, 80.0, 200.0))
  left = point(peak.x - between(edit rng, 60.0, 200.0), foot)

  // The feet are level, or are out by no more than a move could round them.
  out_by = [0.0, 2e-14, -2e-14, 1e-10, -1e-10][unevenness % 5]
  right = point(peak.x + between(edit rng, 60.0, 200.0), foot + out_by)
  var lines: List<Line> = [[left, peak], [peak, right]]
  for edit line in lines {
    if rng.below(2) == 0 { line.reverse() }
  }

  fill = filled_slopes(lines)
  expect fill.has(true) and fill.has(false)
  for _ in 0..4 {
    lines = shifted(lines, point(between(edit rng, -300.0, 300.0), between(edit rng, -300.0, 0.0)))
    expect filled_slopes(lines) == fill
  }
}

fn filled_slopes(slopes: [Line]) -> List<Bool> {
  sketch = Sketch.from_lines(slopes.list())
  slopes.map(slope => is_ice(sketch, (slope[0].x + slope[1].x) / 2.0, -10.0))
}

test "every line and dot stays in the tip, whatever is drawn after it" (
  doodles: [Doodle; 8],
  dots: [(u8, u8); 8],
) {
  var sketch = Sketch(), strokes = List<Line>()
  for i, doodle in doodles {
    for stroke in [doodle.line(), [point(F64(dots[i].0), -F64(dots[i].1))]] {
      strokes.push(stroke)
      sketch.add_stroke(stroke) catch _ { continue }
      expect covers_its_lines(sketch)
    }
  }

  expect Sketch.of(strokes) == sketch
}

test "fifty freehand strokes are all in one tip, which is the same when they're shuffled" {
  for seed in 0..5 {
    var rng = random.new(seed)
    var strokes = List.filled_by(50, _ => freehand(edit rng))
    strokes.retain(stroke => not parts_of(stroke).any(part => is_dot(part)))
    sketch = Sketch.of(strokes)
    expect covers_its_lines(sketch)
    rng.shuffle(edit strokes)
    expect Sketch.of(strokes).tip == sketch.tip
  }
}

// A stage may have been written by hand, so these needn't be lines that a sketch would have kept.
test "any lines that pass the check for damage are all in one tip" (
  doodles: [[(i8, u8); 3]; 4],
  sizes: [Reach; 4],
) {
  lines = List.filled_by(4, i => doodles[i][..sizes[i] + 1].map(((x, y)) => point(F64(x), -F64(y))))
  expect lines.all(line => could_be_drawn(line))
  expect covers_its_lines(Sketch.from_lines(lines))
}

test "sunk lines make the ice that the pen would have made of them" (doodles: [Doodle; 4]) {
  lines = doodles.map(doodle => simplified(doodle.line().map(spot => spot + point(0.0, 95.0)), 0.4))
  if lines.any(line => parts_of(line).any(part => is_dot(part))) { return }
  expect Sketch.from_lines(lines).tip == Sketch.of(lines).tip
}

test "a drawing has ice for as long as any of it shows" {
  for (top, has_ice) in [(-50.0, true), (-0.1, true), (0.1, false), (1500.0, false)] {
    sketch = Sketch.from_lines([path([(0.0, top + 90.0), (50.0, top), (100.0, top + 90.0)])])
    expect (sketch.tip is not none) == has_ice and sketch.is_all_sunk() == not has_ice
    expect sketch.is_partly_sunk()
  }

  expect not Sketch().is_all_sunk() and not Sketch.of([hut()]).is_partly_sunk()
}

test "a sunk line holds nothing up, and closes nothing in" {
  posts = [path([(0.0, 30.0), (0.0, -100.0)]), path([(200.0, 30.0), (200.0, -100.0)])]
  sunk = [path([(0.0, 5.0), (200.0, 5.0)]), path([(300.0, 2.0)])]
  expect Sketch.from_lines(posts[..] + sunk).tip == Sketch.from_lines(posts.list()).tip
}
