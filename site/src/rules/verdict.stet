// Decides whether an outline really floats the way that it's drawn. It knows nothing about how the
// outline was made.
import ./buoyancy { Waterline, as_drawn, displaced, floating_at, ice_density, turning_arm }
import ./shape { Ring, bulk_of }
import ./textbook

pub type Verdict = floats | wrong_weight | lopsided | tips_over

// The small tilts that a berg has to come back from, in degrees.
pub const trial_tilts: List<F64> = [0.25, -0.25, 1.0, -1.0, 2.0, -2.0, 4.0, -4.0, 6.0, -6.0]

// Weight and balance have to be right to one part in a million.
const tolerance = 1e-6

// A berg that only just comes back would take minutes about it. So its righting arm has to be at
// least this share of its size, for each radian of tilt.
const least_stiffness = 0.01

pub fn judge(outline: Ring) -> Verdict {
  claim (result == :floats)
    == (supports_weight(outline)
      and is_balanced(outline)
      and every degrees in trial_tilts { rights_itself(outline, degrees) })
  claim if result == :floats { textbook.floats_as_drawn(outline) }

  if not supports_weight(outline) { return :wrong_weight }
  if not is_balanced(outline) { return :lopsided }
  if trial_tilts.all(degrees => rights_itself(outline, degrees)) { :floats } else { :tips_over }
}

// At the waterline that it's drawn on, the water that it displaces weighs as much as all its ice.
pub fn supports_weight(outline: Ring) -> Bool {
  claim result == textbook.is_borne(outline, 0.0, 0.0)

  displaces_its_weight(outline, as_drawn)
}

// The water's lift is right under the weight, so nothing turns it while it's upright.
pub fn is_balanced(outline: Ring) -> Bool {
  claim result == (textbook.arm(outline, 0.0, 0.0).abs() <= textbook.size(outline) * 1e-6)

  turning_arm([outline], as_drawn).abs() <= size_of(outline) * tolerance
}

// If it's tilted and left to find its level, the water turns it back.
pub fn rights_itself(outline: Ring, degrees: F64) -> Bool {
  spec angle = degrees.to_radians()
  spec level = floating_at([outline], angle).level
  claim result
    == (textbook.is_borne(outline, angle, level)
      and -textbook.arm(outline, angle, level) / angle > 0.0
      and -textbook.arm(outline, angle, level) / angle >= textbook.size(outline) * 0.01)

  // It's never passed while the water turns it further over, or doesn't turn it at all.
  claim if result and 0.1 <= degrees.abs() <= 90.0 {
    textbook.is_turned_back(outline, angle, level)
  }

  // The search for the level isn't trusted, so its answer is weighed too.
  tilt = degrees.to_radians()
  waterline = floating_at([outline], tilt)
  stiffness = -turning_arm([outline], waterline) / tilt
  displaces_its_weight(outline, waterline)
    and stiffness > 0.0
    and stiffness >= size_of(outline) * least_stiffness
}

fn displaces_its_weight(outline: Ring, waterline: Waterline) -> Bool {
  claim result == textbook.is_borne(outline, waterline.tilt, waterline.level)

  weight = bulk_of([outline]).area * ice_density
  weight > 0.0 and (displaced([outline], waterline).area - weight).abs() <= weight * tolerance
}

fn size_of(outline: Ring) -> F64 {
  claim identical(result, textbook.size(outline))

  bulk_of([outline]).area.sqrt()
}
