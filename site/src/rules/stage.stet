// A moment in a berg's life, as it's saved in the browser.
import json { Json }
import ./buoyancy { Waterline }
import ./line { Line }
import ./shape { Ring, bulk_of }
import ./sheet { could_be_drawn }
import ./stripes { Mark }

pub data Stage {
  rings: List<Ring>,
  waterline: Waterline,
  grooves: List<Line>,
  marks: List<Mark>,
  first_area: F64,
  was_accepted: Bool,
}

pub Stage is Json

// No berg that can be drawn reaches this far.
const farthest = 100_000.0

// What's saved may have been damaged, or written by hand.
pub fn Stage.is_sound(self) -> Bool {
  waterlines = @marks.map(mark => mark.waterline) + [@waterline]
  @rings.all(ring => ring.size >= 3)
    and @rings.all(ring => ring.all(spot => spot.length() < farthest))
    and @grooves.all(line => could_be_drawn(line))
    and waterlines.all(each => each.tilt.is_finite() and each.level.abs() < farthest)
    and @marks.all(mark => 0 <= mark.number < 1_000_000_000)
    and 1.0 <= bulk_of(@rings).area <= @first_area
}

// The same ice, lying within two degrees of the same way up.
pub fn Stage.looks_like(self, other: Stage) -> Bool {
  @rings == other.rings and (@waterline.tilt - other.waterline.tilt).cos() > 2.0.to_radians().cos()
}
