import ./buoyancy { Waterline }
import ./helpers { block }
import ./stage { Stage }
import ./stripes { Mark }

// A raft of 10,000 that floats as it was drawn, and has rested at each of these tilts.
fn said_of(
  degrees: F64,
  was_accepted: Bool,
  first_area: F64 = 10_000.0,
  rests: [F64] = [0.0],
  drawn_down_to: F64 = 0.0,
) -> Text {
  stage = Stage {
    rings: [block(-100.0, -5.0, 100.0, 45.0)],
    waterline: lying_at(degrees),
    grooves: [block(-90.0, -1.0, 90.0, drawn_down_to)],
    marks: List.filled_by(rests.size, i => Mark { number: i, waterline: lying_at(rests[i]) }),
    first_area,
    was_accepted,
  }

  caption_for(Scene.from_stage(stage) else panic("it's sound"), none, :push)
}

fn lying_at(degrees: F64) -> Waterline { Waterline { tilt: degrees.to_radians(), level: 0.0 } }

test "an accepted berg floats as it was drawn, until it goes over or settles at a lean" {
  for degrees in [0.0, 44.0, -44.0, 360.0] {
    expect said_of(degrees, true).starts_with("It floats")
  }

  for degrees in [46.0, -46.0, 180.0] { expect said_of(degrees, true).starts_with("That was more") }
  expect said_of(9.0, true, rests: [0.0, 9.0]).starts_with("That was more")
  expect said_of(0.0, true, rests: [0.0, 9.0]).starts_with("It floats")
}

test "a berg with a sunk line is said to float with part of the drawing under water" {
  expect said_of(0.0, true, drawn_down_to: 1.0).starts_with("It floats with part of your drawing")
  for depth in [0.0, 1e-13] {
    expect said_of(0.0, true, drawn_down_to: depth).starts_with("It floats, just as you drew it!")
  }
}

test "a rejected berg that only leans isn't said to have gone over" {
  for degrees in [0.0, 44.0, -44.0] { expect said_of(degrees, false).ends_with("what it does…") }
  for degrees in [46.0, -46.0] {
    expect said_of(degrees, false).contains("over it went")
    expect said_of(degrees, false).contains("Lower it")
  }
}

test "the least melting ends the announcement, and stripes are only spoken of if they show" {
  expect said_of(0.0, true, first_area: 10_000.01).starts_with("Give it a push")
  expect said_of(90.0, true, first_area: 20_000.0).contains("Each stripe")
  expect said_of(90.0, false, first_area: 20_000.0, rests: []).ends_with("a new way to float.")
}

test "a column isn't said to float upright just because its stage says that it was accepted" {
  stage = Stage {
    rings: [block(-50.0, -100.0, 50.0, 900.0)],
    waterline: Waterline { tilt: 0.0, level: 0.0 },
    grooves: [],
    marks: [],
    first_area: 100_000.0,
    was_accepted: true,
  }

  scene = Scene.from_stage(stage) else panic("it's sound")
  expect caption_for(scene, none, :push).starts_with("No shape we tried")
}
