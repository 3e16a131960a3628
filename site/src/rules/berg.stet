// A berg in the water, and what it remembers.
import ./buoyancy { as_drawn }
import ./fitting { Attempt }
import ./floe { Floe, Grip }
import ./line { Line, nearest_on }
import ./plane { Bounds, Point, distance, point }
import ./shape { covers }

// A berg that's balanced on a knife's edge would stay there, so one that was rejected is given this
// much spin, in radians a second. That tilts it about as far as the trials did.
const nudge = 0.08

// `grooves` are the lines that were drawn. `berth` is the room that it took up at first.
pub type Berg {
  pub readonly floe: Floe,
  pub readonly grooves: Frozen<List<Line>>,
  pub readonly was_accepted: Bool,
  pub readonly berth: Bounds,
}

pub fn Berg.launch(attempt: Attempt, take grooves: List<Line>) -> Berg {
  // What goes in the water is exactly what was judged, and it's only called a success if it was
  // one.
  claim result.floe.rings.value.size == 1 and identical(result.floe.rings.value[0], attempt.outline)
  claim result.floe.tilt == 0.0
  claim result.was_accepted == (attempt.verdict == :floats)

  var floe = Floe([attempt.outline], as_drawn)
  was_accepted = attempt.verdict == :floats
  if not was_accepted {
    floe.shove(point(0.0, 0.0), if attempt.fall() < 0 { -nudge } else { nudge })
  }

  Berg { berth: floe.bounds(), floe, grooves: Frozen.of(grooves), was_accepted }
}

pub fn Berg.advance(edit self, seconds: F64, grip: Grip? = none) {
  @floe.advance(seconds, grip: grip)
}

// Pushes the ice at or near a place in the world, and returns the spot of the ice that's now held.
pub fn Berg.push(edit self, place: Point, reach: F64) -> Point? {
  spot = @floe.to_ice(place)
  rings = @floe.rings.value[..]
  is_near = nearest_on(rings, spot) is some(edge) and distance(edge, spot) <= reach
  if not (is_near or covers(rings, spot)) { return none }
  @floe.poke(place.x)
  spot
}
