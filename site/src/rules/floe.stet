// One rigid piece of ice, moved by its weight, by the water and by a hand.
import math { pi, tau }
import ./buoyancy { Waterline, displaced, ice_density }
import ./plane { Bounds, Point, heading, point }
import ./shape { Bulk, Ring, bulk_of, inertia_of }

// These are chosen so that a berg of the usual size bobs in a few seconds. They only set the pace,
// and have no say in which way up it ends.
const gravity = 5200.0
const usual_size = 600.0
const drag = 1.2
const spin_drag = 0.9
const longest_step = 1.0 / 120.0

// A hand pulls like a spring, but with no more than a small share of the berg's weight.
const grip_stiffness = 3.0
const strongest_pull = gravity * 0.035

// `rings` stay in the coordinates that they were drawn in, however the floe moves. `position` is
// where its center of weight is now.
pub type Floe {
  pub readonly rings: Frozen<List<Ring>>,
  pub readonly bulk: Bulk,
  inertia: F64,
  pub readonly position: Point,
  pub readonly tilt: F64,
  pub readonly velocity: Point = point(0.0, 0.0),
  pub readonly spin: F64 = 0.0,
}
  // Its weight is that of the ice that it has now.
  claim identical(@bulk, bulk_of(@rings.value))

// A hand that holds `spot` of the ice, and draws it toward `target` in the world.
pub data Grip { spot: Point, target: Point }

pub fn Floe.new(take rings: List<Ring>, waterline: Waterline) -> Floe {
  claim identical(result.rings.value, rings) and identical(result.tilt, waterline.tilt)
  claim identical(result.position, waterline.place(result.bulk.center))
  claim result.velocity == point(0.0, 0.0) and result.spin == 0.0

  bulk = bulk_of(rings)
  inertia = inertia_of(rings, bulk.center)
  Floe {
    rings: Frozen.of(rings),
    bulk,
    inertia,
    position: waterline.place(bulk.center),
    tilt: waterline.tilt,
  }
}

// A part of this floe, exactly where it is and moving as it was.
pub fn Floe.part(self, take rings: List<Ring>) -> Floe {
  claim identical(result.rings.value, rings) and identical(result.tilt, @tilt)
  claim identical(result.position, @to_world(result.bulk.center))

  fresh = Floe(rings, @waterline())
  Floe { ..fresh, position: @to_world(fresh.bulk.center), velocity: @velocity, spin: @spin }
}

pub fn Floe.to_world(self, spot: Point) -> Point {
  @position + (spot - @bulk.center).rotate(heading(@tilt))
}

pub fn Floe.to_ice(self, spot: Point) -> Point {
  @bulk.center + (spot - @position).rotate(heading(-@tilt))
}

pub fn Floe.waterline(self) -> Waterline {
  Waterline { tilt: @tilt, level: @bulk.center.rotate(heading(@tilt)).y - @position.y }
}

// The water that it displaces, and where in the world that lifts it.
pub fn Floe.lift(self) -> Bulk {
  wet = displaced(@rings.value, @waterline())
  Bulk { area: wet.area, center: wet.center + point(@to_world(point(0.0, 0.0)).x, 0.0) }
}

pub fn Floe.bounds(self) -> Bounds {
  Bounds.around(@rings.value.flat_map(ring => ring.map(spot => @to_world(spot))))
}

pub fn Floe.size(self) -> F64 { @bulk.area.sqrt() }
pub fn Floe.share_above_water(self) -> F64 { 1.0 - @lift().area / @bulk.area }

// Its tilt without any whole turns, from -pi to pi.
pub fn Floe.lean(self) -> F64 { (@tilt + pi).floor_mod(tau) - pi }

// How far it is from the way that it was drawn, from 0 to 180.
pub fn Floe.degrees_from_upright(self) -> F64 { @lean().abs().to_degrees() }

pub fn Floe.is_still(self) -> Bool { @velocity.y.abs() < @size() * 0.03 and @spin.abs() < 0.025 }

// Holds it still at this waterline, without moving its center to either side.
pub fn Floe.hold_at(edit self, waterline: Waterline) {
  @position = point(@position.x, waterline.place(@bulk.center).y)
  @tilt = waterline.tilt
  @velocity = point(0.0, 0.0)
  @spin = 0.0
}

pub fn Floe.shove(edit self, velocity: Point, spin: F64) {
  @velocity += velocity
  @spin += spin
}

// A quick downward push on the ice at `x` in the world. Off center, that rocks it too.
pub fn Floe.poke(edit self, x: F64) {
  speed = @size() * 0.16
  @shove(point(0.0, speed), (x - @position.x) * speed * 0.4 * @bulk.area / @inertia)
}

pub fn Floe.advance(edit self, seconds: F64, grip: Grip? = none) {
  claim identical(@rings, old @rings)

  steps = (seconds / longest_step).ceil().to_int_clamped(1, 100_000)
  for _ in 0..steps { @step(seconds / F64(steps), grip) }
}

fn Floe.step(edit self, seconds: F64, grip: Grip?) {
  // Forces are divided by the floe's mass here, so that they're accelerations.
  lift = @lift()
  upthrust = point(0.0, -gravity * lift.area / (@bulk.area * ice_density))
  var force = point(0.0, gravity) + upthrust
  var torque = (lift.center - @position).cross(upthrust)
  if grip is some(hand) {
    held = @to_world(hand.spot)
    pull = limited((hand.target - held) * grip_stiffness, strongest_pull)
    force += pull
    torque += (held - @position).cross(pull)
  }

  // The water slows a small piece more, to match its quicker bobbing.
  wetness = lift.area / @bulk.area * (usual_size / @size()).sqrt()
  @velocity = (@velocity + force * seconds) / (1.0 + drag * wetness * seconds)
  @spin = (@spin + torque * @bulk.area / @inertia * seconds) / (1.0 + spin_drag * wetness * seconds)
  @position += @velocity * seconds
  @tilt += @spin * seconds
}

fn limited(force: Point, most: F64) -> Point {
  if force.length() > most { force * (most / force.length()) } else { force }
}
