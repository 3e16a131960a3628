import ./buoyancy { as_drawn, floating_at }
import ./fitting { search }
import ./helpers { block, raft, scribble, tip_of }
import ./samples { Sample }
import ./sketch { Sketch }

fn released(outline: Ring, degrees: F64) -> Floe {
  Floe([outline], floating_at([outline], degrees.to_radians()))
}

test "a block that's dropped in comes to rest with a tenth showing" {
  var floe = Floe([block(-300.0, -400.0, 300.0, -200.0)], as_drawn)
  floe.advance(20.0)
  expect floe.is_still() and floe.bounds().low.y.is_near(-20.0, 0.01)
  expect floe.share_above_water().is_near(0.1, 1e-4)
}

test "a tall block falls on its side" {
  var floe = released(block(-100.0, 0.0, 100.0, 600.0), -1.0)
  floe.advance(40.0)
  expect floe.tilt.to_degrees().is_near(-90.0, 0.1)
  expect floe.degrees_from_upright().is_near(90.0, 0.1)
}

test "a poke sinks the side that's poked, and the floe bobs back past its waterline" {
  var floe = raft()
  floe.poke(250.0)
  floe.advance(0.2)
  expect floe.tilt > 0.0 and floe.share_above_water() < 0.1
  floe.advance(0.7)
  expect floe.share_above_water() > 0.1
}

test "a hand that presses one end dips it, and one that pulls it along tows it" {
  var floe = raft()
  floe.advance(5.0, grip: Grip { spot: point(-280.0, 0.0), target: point(-280.0, 200.0) })
  expect floe.tilt < -0.01
  floe.advance(20.0, grip: Grip { spot: point(0.0, 80.0), target: point(500.0, 80.0) })
  expect floe.position.x.is_near(500.0, 1.0) and floe.tilt.abs() < 0.001
}

test "a part of a tilted floe stays where it was" {
  var floe = released(block(0.0, 0.0, 400.0, 200.0), 30.0)
  floe.shove(point(90.0, 0.0), 0.0)
  floe.advance(0.3)
  corner = point(100.0, 200.0)
  part = floe.part([block(0.0, 0.0, 100.0, 200.0)])
  expect (part.to_world(corner) - floe.to_world(corner)).length() < 1e-9
  expect (floe.to_ice(floe.to_world(corner)) - corner).length() < 1e-9
}

// The verdict only weighs still poses. These two let the berg go, and watch what it really does.
test "each sample ends up as its verdict says" {
  for sample in Sample.all {
    kept = search(tip_of(sample), 3).kept
    for degrees in [5.0, -5.0] {
      var floe = released(kept.outline, degrees)
      floe.advance(30.0)
      if kept.verdict == :floats {
        expect floe.degrees_from_upright() < 0.05
      } else {
        expect floe.degrees_from_upright() > 70.0
      }
    }
  }
}

test "an accepted berg comes back upright from any small tilt" (
  strokes: [[(u8, u8); 4]; 2],
  seed: u8,
  lean: i8,
) {
  tip = Sketch.of(strokes.map(steps => scribble(steps))).tip else return
  kept = search(tip, seed).kept
  if kept.verdict != :floats { return }

  var floe = released(kept.outline, F64(lean) * 6.0 / 128.0)
  floe.advance(40.0)
  expect floe.degrees_from_upright() < 0.1
  expect floe.to_world(tip.points[0]).y.abs() < 0.2
}
