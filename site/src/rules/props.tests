import random
import ./helpers { between, expect_ice, hut, is_ice, lone_hill, on_screen, path, walls }
import ./pen { is_on }
import ./shape { covers }
import ./sketch { Sketch }
import ./skyline { skyline }

test "a hill that stops in the air goes down to the sea, whichever way it's drawn" {
  hill = path([(0.0, -60.0), (100.0, -150.0), (200.0, -60.0)])
  for sketch in [Sketch.of([hill]), Sketch.of([hill.reversed()])] {
    expect is_ice(sketch, 100.0, -10.0) and not is_ice(sketch, 20.0, -140.0)
  }
}

test "a whisker sticks out, with nothing under it" {
  sketch = Sketch.of([hut(), path([(150.0, -60.0), (300.0, -60.0)])])
  expect is_ice(sketch, 280.0, -60.0) and not is_ice(sketch, 280.0, -30.0)
}

test "a loop in the sky gets a stalk" {
  sketch = Sketch.of([
    path([(0.0, -200.0), (50.0, -150.0), (0.0, -100.0), (-50.0, -150.0), (-5.0, -195.0)]),
  ])
  expect is_ice(sketch, 0.0, -150.0) and is_ice(sketch, 0.0, -40.0)
  expect not is_ice(sketch, 30.0, -40.0)
}

fn arms() -> Line { on_screen([(540, 330), (740, 330)]) }

test "a roof that lies on walls has sky under both eaves, whichever corner it's begun at" {
  roof = on_screen([(480, 400), (640, 280), (800, 400), (480, 400)])
  from_right = on_screen([(800, 400), (480, 400), (640, 280), (800, 400)])
  for strokes in [[walls(), roof], [walls(), from_right]] {
    expect_ice(strokes, ice: [(640, 480), (640, 350)], sky: [(510, 480), (770, 480)])
  }
}

test "a beam that lies on walls has sky under both ends" {
  expect_ice([walls(), on_screen([(480, 400), (800, 400)])], sky: [(510, 480), (770, 480)])
}

test "a stick person has sky under the arms, and ice between the legs" {
  body = on_screen([(640, 260), (640, 440)])
  (left, right) = (on_screen([(640, 440), (580, 560)]), on_screen([(640, 440), (700, 560)]))
  expect_ice([body, left, right, arms()], ice: [(640, 520)], sky: [(570, 420), (710, 420)])
}

test "a head has sky under its chin, even if it's drawn before the body" {
  head = on_screen([(720, 420), (700, 300), (860, 300), (860, 430), (720, 420)])
  expect_ice([head, walls()], ice: [(800, 350)], sky: [(800, 490)])
}

test "arms that stand alone are propped up, until a post holds them" {
  expect_ice([arms()], ice: [(570, 420)])
  expect_ice([arms(), on_screen([(640, 560), (640, 250)])], sky: [(570, 420)])
}

test "a hill in the air is filled, and the streamer that it carries isn't" {
  streamer = on_screen([(640, 330), (640, 230), (860, 230)])
  expect_ice([lone_hill(), streamer], ice: [(640, 500), (520, 500)], sky: [(820, 400), (720, 290)])
}

test "a sun's stalk stands on the roof, and leaves the sky under the eave" {
  roof = on_screen([(480, 400), (640, 280), (800, 400), (480, 400)])
  sun = on_screen([(790, 140), (830, 180), (790, 220), (750, 180), (790, 140)])
  expect_ice([walls(), roof, sun], ice: [(790, 180), (790, 300)], sky: [(770, 480), (790, 480)])
}

test "a hill with one foot in the sea keeps its fill under a flag, until a post holds it" {
  hill = on_screen([(500, 560), (640, 330), (780, 450)])
  expect_ice([hill, on_screen([(640, 330), (640, 230), (860, 230)])], ice: [(700, 500)], sky: [
    (820, 400),
  ])
  expect_ice([hill, on_screen([(640, 560), (640, 330)])], ice: [(600, 500)], sky: [(700, 500)])
}

test "a hill stays filled with grass at the foot that's in the sea, on either side" {
  hill = on_screen([(440, 550), (640, 250), (840, 480)])
  grass = [on_screen([(430, 550), (415, 505)]), on_screen([(425, 550), (395, 515)])]
  for blades in 1..=2 {
    strokes = grass[..blades] + [hill]
    mirrored = strokes.map(line => line.map(spot => point(-spot.x, spot.y)))
    expect_ice(strokes, ice: [(640, 450), (800, 520)])
    expect_ice(mirrored, ice: [(640, 450), (480, 520)])
  }
}

test "a hill stays filled beside a reed that crosses its foot, under a flag, or with a twin" {
  hill = on_screen([(640, 550), (740, 250), (940, 480)])
  reed = on_screen([(643, 550), (660, 250)])
  flag = on_screen([(740, 250), (740, 150), (1000, 150)])
  expect_ice([hill, reed, flag], ice: [(900, 520)], sky: [(980, 300), (680, 300)])
  expect_ice([hill, hill.map(spot => point(-spot.x, spot.y))], ice: [(900, 520), (380, 520)])
}

test "two leaning posts that share a foot are only lines" {
  posts = [on_screen([(640, 550), (500, 300)]), on_screen([(640, 550), (780, 300)])]
  expect_ice(posts, ice: [(570, 425), (710, 425)], sky: [(540, 500), (740, 500), (640, 400)])
}

test "a leg that meets a hook higher up does hold it" {
  hook = on_screen([(600, 560), (600, 300), (760, 300), (760, 380)])
  expect_ice([hook], ice: [(720, 480)])
  expect_ice([hook, on_screen([(680, 560), (680, 300)])], ice: [(640, 480)], sky: [(720, 480)])
}

test "a leaning post and a bent neck have sky under what they carry" {
  expect_ice([on_screen([(540, 560), (700, 250)]), arms()], sky: [(680, 315), (680, 420)])
  neck = on_screen([(500, 560), (500, 200), (700, 200), (700, 330)])
  head = on_screen([(640, 280), (760, 280), (760, 380), (640, 380), (640, 280)])
  expect_ice([neck, head], ice: [(700, 360)], sky: [(570, 300), (670, 450), (700, 450)])
}

test "a face in the sky gets one stalk, and none for its mouth or its leaf" {
  head = on_screen([(640, 340), (500, 240), (640, 140), (780, 240), (640, 340)])
  mouth = on_screen([(590, 250), (640, 280), (690, 250)])
  leaf = on_screen([(650, 450), (760, 420)])
  expect_ice([head, mouth, leaf], ice: [(640, 500), (705, 435)], sky: [
    (610, 400), (670, 400), (700, 500),
  ])
}

test "a hill's fill holds a whisker up, but a stalk that passes through a hill doesn't" {
  whisker = on_screen([(700, 490), (900, 490)])
  expect_ice([lone_hill(), whisker], ice: [(640, 520), (880, 490)], sky: [(850, 520)])
  sun = on_screen([(640, 260), (540, 190), (640, 120), (740, 190), (640, 260)])
  expect_ice([lone_hill(), sun], ice: [(520, 500), (760, 500), (640, 295)])
}

test "a dot changes no prop, and gets a stalk if its ice goes from under it" {
  var sketch = Sketch.of([lone_hill()])
  before = sketch.tip
  sketch.add_stroke(on_screen([(510, 460)]))
  expect sketch.tip == before

  sketch = Sketch.of([arms(), on_screen([(570, 420)]), on_screen([(640, 560), (640, 250)])])
  expect sketch.lines.size == 3 and sketch.lines.all(line => is_on(sketch.tip, line))
  expect not is_on(sketch.tip, on_screen([(570, 380), (600, 480), (710, 420)]))
}

type Slant = level | upright | rising | falling
type Reach = u8 where it <= 2

// A straight stroke through some spot that's already drawn, which reaches this many squares each
// way.
data Branch { through: u8, slant: Slant, back: Reach, ahead: Reach }

// On squares this large, two strokes either meet or are well over a fingertip apart.
const square = 80.0

// A post on the sea, and strokes that are each held up by an earlier one.
fn scaffold(branches: [Branch]) -> List<Line> {
  var spots = path([(0.0, -square), (0.0, -2.0 * square), (0.0, -3.0 * square)])
  var strokes: List<Line> = [[point(0.0, 0.0), spots[2]]]
  for branch in branches {
    step = match branch.slant {
      :level => point(square, 0.0)
      :upright => point(0.0, square)
      :rising => point(square, -square)
      :falling => point(square, square)
    }

    start = spots[Int(branch.through) % spots.size] - step * F64(branch.back)
    stroke = List.filled_by(max(branch.back + branch.ahead, 1) + 1, i => start + step * F64(i))
    spots.append(stroke.filter(spot => spot.y < 0.0))
    strokes.push(stroke)
  }

  strokes
}

// Looks in each of the four triangles that strokes can cut a square into.
fn expect_only_what_is_drawn(strokes: [Line]) {
  sketch = Sketch.of(strokes)
  bare: List<Line> = [skyline(sketch.lines)]
  for column in -8..8 {
    for row in 1..=8 {
      for within in path([(0.5, 0.2), (0.8, 0.5), (0.5, 0.8), (0.2, 0.5)]) {
        spot = (point(F64(column), F64(-row)) + within) * square
        expect is_ice(sketch, spot.x, spot.y) == covers(bare, spot)
      }
    }
  }
}

test "strokes that are held up make just the ice that they draw or enclose" (
  branches: [Branch; 5],
  seed: u8,
) {
  var strokes = scaffold(branches), rng = random.new(seed)
  rng.shuffle(edit strokes)
  expect_only_what_is_drawn(strokes)
}

test "a stalk closes nothing in, whether it meets held-up strokes, grazes them or misses" (
  branches: [Branch; 5],
  column: Reach,
  offset: u8,
) {
  strokes = scaffold(branches)
  x = F64(column) * square + [0.0, 6.0, 9.0, 28.0, -6.0, -28.0][offset % 6]
  y = Bounds.around_all(strokes).low.y - square
  expect_only_what_is_drawn(
    strokes + [path([(x, y + 8.0), (x - 8.0, y), (x + 8.0, y), (x, y + 8.0)])]
  )
}

// One foot is in the sea at x = 0, and the other end hangs in the air on the right.
fn any_hill(edit rng: random.Rng) -> Line {
  peak = point(between(edit rng, 20.0, 150.0), between(edit rng, -300.0, -120.0))
  end = point(peak.x + between(edit rng, 60.0, 150.0), between(edit rng, peak.y + 30.0, -60.0))
  [point(0.0, between(edit rng, -20.0, 0.0)), peak, end]
}

// A stroke that stands in the sea. It starts at the hill's foot and goes anywhere, or it starts far
// off and hangs beside that foot, so that its prop comes down there.
fn any_neighbor(edit rng: random.Rng) -> Line {
  foot = point(between(edit rng, -20.0, 20.0), between(edit rng, -20.0, 0.0))
  if rng.below(4) == 0 {
    return path([
      (-500.0, 0.0),
      (-250.0, -300.0),
      (-foot.x.abs(), between(edit rng, -280.0, -60.0)),
    ])
  }

  reach = between(edit rng, 40.0, 400.0)
  [foot] + List.filled_by(1 + rng.below(2), _ => {
    point(between(edit rng, -reach, reach), between(edit rng, -reach / 2.0, -1.0))
  })
}

// Spots all along a line, wherever it's more than a fingertip above the water.
fn spots_higher_up(line: Line) -> List<Point> {
  List
    .filled_by(
      line.size - 1,
      i => List.filled_by(101, j => line[i].mix(line[i + 1], F64(j) / 100.0)),
    )
    .flat_map(spots => spots)
    .filter(spot => spot.y < -22.0)
}

fn meet_higher_up(line: Line, other: Line) -> Bool {
  spots = spots_higher_up(other)
  spots_higher_up(line).any(spot => spots.any(each => (each - spot).length() < 26.0))
}

test "whatever meets a hill only at a foot that's in the sea takes none of its ice" (seed: u16) {
  var rng = random.new(seed)
  hill = any_hill(edit rng)
  neighbor = List.filled_by(20, _ => any_neighbor(edit rng)).first_where(line => {
    touches = bridge_between([line], [hill], 8.0) is not none
    (touches or line[0].x == -500.0) and not meet_higher_up(line, hill)
  }) else return

  side = point(if seed % 2 == 0 { 1.0 } else { -1.0 }, 1.0)
  sketch = Sketch.of([hill, neighbor].map(line => line.map(spot => spot.times(side))))
  for spot in spots_higher_up(hill) {
    for share in [0.05, 0.5, 0.95] { expect is_ice(sketch, spot.x * side.x, spot.y * share) }
  }
}
