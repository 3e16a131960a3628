import ./buoyancy { as_drawn }
import ./helpers { block, raft }
import ./plane { point }

fn pass_time(edit marks: Marks, edit floe: Floe, seconds: Int, is_held: Bool = false) {
  for _ in 0..seconds * 20 {
    floe.advance(0.05)
    marks.watch(floe, 0.05, is_held)
  }
}

test "a berg that rests is marked once, and bobbing adds no more" {
  var floe = raft(), marks = Marks.of([])
  pass_time(edit marks, edit floe, 5, is_held: true)
  expect marks.all.is_empty()
  pass_time(edit marks, edit floe, 5)
  floe.poke(250.0)
  pass_time(edit marks, edit floe, 20)
  expect marks.all.size == 1 and marks.stripes(floe).is_empty()
}

test "after a roll, the one stripe is where the water was" {
  var floe = raft(), marks = Marks.of([])
  pass_time(edit marks, edit floe, 2)
  floe = floe.part([block(0.0, -20.0, 80.0, 180.0)])
  floe.shove(point(0.0, 0.0), 0.1)
  pass_time(edit marks, edit floe, 30)
  expect floe.degrees_from_upright().is_near(90.0, 0.1)
  [stripe] = marks.stripes(floe) else panic("there should be one stripe")
  expect stripe.strength == 1.0 and stripe.mark.number == 0
  expect stripe.mark.waterline.tilt.abs() < 1e-6 and stripe.mark.waterline.level.abs() < 1e-6
}

test "a berg that's melted from below leaves a stripe under the water" {
  var floe = raft(), marks = Marks.of([])
  pass_time(edit marks, edit floe, 2)
  floe = floe.part([block(-300.0, -20.0, 300.0, 30.0)])
  pass_time(edit marks, edit floe, 20)
  expect marks.all.map(mark => mark.waterline.level.round()) == [0.0, -15.0]
  expect marks.stripes(floe).size == 1
}

test "a stripe goes when its ice does" {
  marks = Marks.of([Mark { number: 0, waterline: as_drawn }])
  expect marks.stripes(
    Floe([block(0.0, 50.0, 300.0, 150.0)], floating_at([block(0.0, 50.0, 300.0, 150.0)], 0.0))
  ).is_empty()
}

test "the oldest mark makes way for the thirteenth" {
  var marks = Marks.of(List.filled_by(12, i => Mark {
    number: i,
    waterline: Waterline { tilt: 1.0, level: 0.0 },
  }))

  marks.watch(raft(), 1.0, false)
  expect marks.all.map(mark => mark.number) == List.filled_by(12, i => i + 1)
}
