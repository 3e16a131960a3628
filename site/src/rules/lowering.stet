// Lets a drawing down into the sea, until an underside will hold it up.
import ./fitting { Search, successful_search }
import ./freezing { above_water }
import ./line { Line }
import ./plane { Bounds, point }
import ./sheet { could_be_drawn }
import ./sketch { Sketch }
import ./skyline { pen_radius }
import ./sliding { shifted }

const most_steps = 6
const steps_in_height = 10.0

// A drawing that has gone down by `depth`, and the search that found its underside.
pub type Lowered {
  pub readonly depth: F64,
  pub readonly sketch: Sketch,
  pub readonly search: Search,
}
  claim @search.kept.verdict == :floats and identical(@sketch.tip, some(@search.kept.tip))
  // It's still on the sheet, so it won't be taken for damage when it's opened again.
  claim every line in @sketch.lines { could_be_drawn(line) }

// It's none if no depth will do.
pub fn lower(lines: [Line], seed: Int) -> Lowered? {
  spec depths = depths_for(lines)
  claim if result is some(lowered) {
    identical(lowered.sketch.lines, shifted(lines, point(0.0, lowered.depth)))
      and any i in 0..depths.size {
        identical(lowered.depth, depths[i])
          and every j in 0..i { floated_at(lines, depths[j], seed) is none }
      }
  } else {
    every depth in depths { floated_at(lines, depth, seed) is none }
  }

  for depth in depths_for(lines) {
    if floated_at(lines, depth, seed) is some(lowered) { return lowered }
  }

  none
}

// These go by the lines that show. A drawing that's already on the sea has been tried where it is.
fn depths_for(lines: [Line]) -> List<F64> {
  shown = Bounds.around_all(above_water(lines))
  gap = -shown.high.y
  first = if gap > pen_radius { 0 } else { 1 }
  List.filled_by(
    most_steps + 1 - first,
    i => gap + F64(first + i) * shown.size().y / steps_in_height,
  )
}

fn floated_at(lines: [Line], depth: F64, seed: Int) -> Lowered? {
  sketch = Sketch.from_lines(shifted(lines, point(0.0, depth)))
  if not sketch.lines.all(line => could_be_drawn(line)) { return none }
  search = try successful_search(try sketch.tip, seed)
  Lowered { depth, sketch, search }
}
