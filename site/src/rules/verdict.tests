import random
import ./fitting { search }
import ./helpers { block, freehand, path }
import ./plane { Point, point }
import ./sketch { Sketch }

// By the textbook, a block that's 100 high floats upright once it's over 73.5 wide. With the margin
// that `least_stiffness` asks for, it needs 80.
expect judge(block(0.0, -10.0, 300.0, 90.0)) == :floats
expect judge(block(0.0, -10.0, 80.0, 90.0)) == :floats
expect judge(block(0.0, -10.0, 79.0, 90.0)) == :tips_over
expect judge(block(0.0, -10.0, 40.0, 90.0)) == :tips_over

expect judge(block(0.0, -10.0, 300.0, 89.9)) == :wrong_weight
expect judge(block(0.0, -10.0, 300.0, 90.1)) == :wrong_weight
expect judge(block(0.0, -10.0, 300.0, 90.0).reversed()) == :wrong_weight
expect judge([]) == :wrong_weight
expect judge(block(0.0, -10.0, F64.nan(), 90.0)) == :wrong_weight

test "the right bulk in the wrong place is lopsided" {
  slanted = path([(0.0, -10.0), (300.0, -10.0), (330.0, 90.0), (30.0, 90.0)])
  expect supports_weight(slanted) and judge(slanted) == :lopsided
}

test "coming back from one side isn't enough" {
  // A tower on a raft, whose deck is awash on the left and sunken on the right.
  raft = path([
    (-10.0, 0.0), (-10.0, -100.0), (10.0, -100.0), (10.0, 0.0), (10.0, 40.0), (110.0, 40.0),
    (110.0, 130.0), (10.0, 130.0), (-10.0, 90.0), (-110.0, 81.0), (-110.0, 0.0),
  ])
  expect rights_itself(raft, 2.0) and not rights_itself(raft, -2.0)
  mirrored = raft.reversed().map(spot => point(-spot.x, spot.y))
  expect rights_itself(mirrored, -2.0) and not rights_itself(mirrored, 2.0)
}

// The claims hold the checks to the shoelace formula. This model shares nothing with that: it cuts
// the ice into level slices, and adds them up.
data Slices { area: F64, middle_x: F64 }

fn slices_below(outline: [Point], surface: F64) -> Slices {
  var depths = outline.map(spot => max(spot.y, surface))
  depths.sort_with((a, b) => a < b)
  var area = 0.0, moment = 0.0
  for i in 1..depths.size {
    // No corner lies between these two depths, so Gauss's two samples give the exact answer.
    thickness = depths[i] - depths[i - 1]
    if thickness < 1e-9 { continue }
    for offset in [-0.5 / 3.0.sqrt(), 0.5 / 3.0.sqrt()] {
      for span in crossings(outline, depths[i - 1] + thickness * (0.5 + offset)).chunks(2) {
        slice = (span[1] - span[0]) * thickness / 2.0
        area += slice
        moment += slice * (span[0] + span[1]) / 2.0
      }
    }
  }

  Slices { area, middle_x: moment / area }
}

fn crossings(outline: [Point], depth: F64) -> List<F64> {
  var found = List<F64>()
  for i, a in outline {
    b = outline[(i + 1) % outline.size]
    if (a.y < depth) != (b.y < depth) {
      found.push(a.x + (b.x - a.x) * (depth - a.y) / (b.y - a.y))
    }
  }

  found.sort_with((a, b) => a < b)
  found
}

// How hard the water turns the ice back from this tilt, as a share of its size for each radian.
fn stiffness_by_slices(outline: [Point], degrees: F64) -> F64 {
  tilt = degrees.to_radians()
  tilted = outline.map(
    spot => point(
      spot.x * tilt.cos() - spot.y * tilt.sin(),
      spot.x * tilt.sin() + spot.y * tilt.cos(),
    )
  )
  whole = slices_below(tilted, -1e6)
  var high = -1000.0, low = 1000.0
  for _ in 0..36 {
    surface = (high + low) / 2.0
    if slices_below(tilted, surface).area > whole.area * 0.9 {
      high = surface
    } else {
      low = surface
    }
  }

  (slices_below(tilted, high).middle_x - whole.middle_x) / tilt / whole.area.sqrt()
}

test "slices agree with the verdicts on the last undersides that a search tries" (
  seed: u16,
  lean: u8,
) {
  var rng = random.new(seed)
  found = search(Sketch.of(List.filled_by(2, _ => freehand(edit rng))).tip else return, seed)
  for attempt in found.rejected[max(found.rejected.size - 1, 0)..] + [found.kept] {
    outline = attempt.outline
    (whole, wet) = (slices_below(outline, -1e6), slices_below(outline, 0.0))
    is_steady = (wet.area / whole.area).is_near(0.9, 1e-6)
      and wet.middle_x.is_near(whole.middle_x, whole.area.sqrt() * 1e-6)
      and [6.0, 4.0, 2.0, 1.0, 0.25].all(degrees => {
        stiffness_by_slices(outline, degrees) >= 0.01
          and stiffness_by_slices(outline, -degrees) >= 0.01
      })

    expect (attempt.verdict == :floats) == is_steady

    // It has to come back from the tilts in between, too.
    if is_steady {
      expect stiffness_by_slices(outline, (F64(lean) - 127.5) * 6.0 / 127.5) > 0.0
    }
  }
}
