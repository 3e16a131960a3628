import ./helpers { tip_of }
import ./plane { point }
import ./samples { Sample }

fn searching(sample: Sample) -> Scene {
  Scene(sample.sketch()).searching(1) else panic("a sample has a tip")
}

test "a search ends with the drawing's berg in the water" {
  for sample in Sample.all {
    var scene = searching(sample)
    expect scene.advance(1.0, none) is none and scene.phase is :searching(_)
    expect scene.advance(6.0, none) == :launched
    :afloat(berg) = scene.phase else panic("it should have been launched")
    points = tip_of(sample).points
    expect berg.floe.rings.value[0][..points.size] == points
    expect berg.was_accepted == (sample != :flamingo)
  }
}

test "the brush and the hand do nothing until there's a berg, or once it's gone" {
  (middle, everything) = (point(0.0, -20.0), Disc { center: point(0.0, 0.0), radius: 5000.0 })
  var scene = searching(:castle)
  expect scene.melt(everything) is :missed and scene.push(middle, 20.0) is none
  scene.advance(7.0, none)
  expect scene.push(middle, 20.0) is not none
  expect scene.melt(everything) is :vanished([]) and scene.phase is :melted
  expect scene.melt(everything) is :missed and scene.push(middle, 20.0) is none
  expect scene.searching(2) is not none
}

test "only a rejected berg that hasn't melted can be lowered" {
  for sample in Sample.all {
    var scene = searching(sample)
    expect not scene.can_be_lowered()
    scene.advance(7.0, none)
    expect scene.can_be_lowered() == (sample == :flamingo)
    expect scene.melt(Disc { center: point(0.0, 0.0), radius: 30.0 }) is :shrank(_)
    expect not scene.can_be_lowered()
  }
}

test "a lowered drawing goes down, and then its berg is launched with the tip that's left" {
  var scene = searching(:flamingo).lowered(1) else panic("some depth should do")
  expect scene.advance(1.0, none) is none
  expect scene.phase is :lowering(descent) and descent.showing() is :going_down(_)
  expect scene.advance(2.0, none) == :lowered
  :afloat(berg) = scene.phase else panic("it should have been launched")
  tip = scene.sketch.tip else panic("some of it shows")
  expect berg.was_accepted and berg.floe.rings.value[0][..tip.points.size] == tip.points

  // It stays up, and another search leaves the drawing at that depth.
  expect scene.advance(20.0, none) == :rested
  expect scene.phase is :afloat(later) and later.floe.degrees_from_upright() < 0.1
  expect scene.searching(2)?.sketch == scene.sketch
}

expect Scene(Sketch()).searching(1) is none
