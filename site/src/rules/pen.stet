// Which parts of a stroke the pen keeps.
import ./dot { is_dot, without_dots }
import ./line { Line, dry_parts, simplified }
import ./plane { Point }
import ./shape { covers }
import ./sheet { nearest_on_sheet }
import ./tip { Tip }

// Why no part of a stroke was kept.
pub type Refusal = under_water | too_small

// A stroke is held to the sheet and smoothed, and what's under the water is cut out of it.
pub fn parts_of(stroke: [Point]) -> List<Line> {
  dry_parts(simplified(stroke.map(spot => nearest_on_sheet(spot)), 0.4))
}

// A dot is kept only if it's on the ice. That's slow to work out, so only a dot asks for it.
pub fn kept_of(parts: [Line], is_on_ice: fn(Line) -> Bool) -> List<Line> {
  var kept = List<Line>()
  for i, part in parts {
    invariant identical(without_dots(kept), without_dots(parts[..i]))

    if not is_dot(part) or is_on_ice(part) { kept.push(part) }
  }

  kept
}

pub fn is_on(ice: Tip?, line: [Point]) -> Bool {
  tip = ice else return false
  rings: List<Line> = [tip.points]
  line.any(spot => covers(rings, spot))
}
