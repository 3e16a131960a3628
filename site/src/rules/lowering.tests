import ./fitting { search }
import ./helpers { block, path }
import ./samples { Sample }

fn post(top: F64, bottom: F64) -> List<Line> { [path([(0.0, top), (0.0, bottom)])] }

test "the steps are tenths of the height that shows, after it's set down if it's in the air" {
  steps: List<F64> = [20.0, 40.0, 60.0, 80.0, 100.0, 120.0]
  expect depths_for(post(-200.0, 0.0)) == steps and depths_for(post(-200.0, 500.0)) == steps
  set_down: List<F64> = [50.0, 70.0, 90.0, 110.0, 130.0, 150.0, 170.0]
  expect depths_for(post(-250.0, -50.0)) == set_down
  expect depths_for(post(-250.0, -50.0) + post(30.0, 90.0)) == set_down
}

test "the flamingo floats with some of its leg sunk, and its body above the water" {
  lines = Sample.flamingo.sketch().lines
  for seed in 0..40 {
    lowered = lower(lines, seed) else panic("some depth should do")
    expect 0.0 < lowered.depth < 166.0 and lowered.sketch.is_partly_sunk()
    expect lowered.sketch.lines == shifted(lines, point(0.0, lowered.depth))
    for depth in depths_for(lines).filter(each => each < lowered.depth) {
      tip = Sketch.from_lines(shifted(lines, point(0.0, depth))).tip else panic("it shows")
      expect search(tip, seed).kept.verdict != :floats
    }
  }
}

test "a tree, a heart and a house in the air float once they're lowered, and not before" {
  crown = path([
    (0.0, -170.0), (-110.0, -210.0), (-90.0, -320.0), (0.0, -360.0), (90.0, -320.0),
    (110.0, -210.0), (0.0, -170.0),
  ])
  heart = path([
    (0.0, -60.0), (-150.0, -250.0), (-80.0, -340.0), (0.0, -270.0), (80.0, -340.0), (150.0, -250.0),
    (0.0, -60.0),
  ])
  house = path([
    (-100.0, -120.0), (-100.0, -260.0), (0.0, -350.0), (100.0, -260.0), (100.0, -120.0),
    (-100.0, -120.0),
  ])
  drawings: List<List<Line>> = [post(-170.0, 0.0) + [crown], [heart], [house]]
  for lines in drawings {
    tip = Sketch.from_lines(lines).tip else panic("it shows")
    for seed in 0..5 {
      expect search(tip, seed).kept.verdict != :floats and lower(lines, seed) is not none
    }
  }
}

test "a wide box in the air only has to be set down" {
  lowered = lower([block(-200.0, -400.0, 200.0, -300.0) + [point(-200.0, -400.0)]], 1)
    else panic("some depth should do")
  expect lowered.depth == 300.0 and not lowered.sketch.is_partly_sunk()
}

test "no depth will do for a slab on a tall post" {
  slab =
    path([(-180.0, -322.0), (-180.0, -376.0), (180.0, -376.0), (180.0, -322.0), (-180.0, -322.0)])
  for seed in 0..40 { expect lower(post(-322.0, 0.0) + [slab], seed) is none }
}

test "no depth will do for a drawing that would go off the sheet, or that doesn't show" {
  expect lower(Sample.flamingo.strokes() + post(1900.0, 1990.0), 1) is none
  expect lower(post(10.0, 90.0), 1) is none and lower([], 1) is none
}
