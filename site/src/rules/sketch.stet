// A drawing, and the ice that it makes.
import ./dot { is_dot, without_dots }
import ./freezing { tip_around }
import ./line { Line }
import ./pen { Refusal, is_on, kept_of, parts_of }
import ./plane { Point }
import ./sheet { rounding }
import ./tip { Tip }

// `lines` are as they were drawn, or have since been moved. They include what's sunk.
pub type Sketch { pub readonly lines: List<Line>, pub readonly tip: Tip? }
  // The ice goes by the lines that are there now, with nothing left over from an earlier stroke.
  claim identical(@tip, tip_around(@lines))

pub fn Sketch.new() -> Sketch { Sketch.of([]) }

// Leaves out any stroke that would be refused. Only a dot needs the ice worked out along the way.
pub fn Sketch.of(strokes: [Line]) -> Sketch {
  // Every line that isn't a dot is kept, in order, and nothing is kept that wasn't drawn.
  claim identical(
    without_dots(result.lines),
    strokes.flat_map(stroke => without_dots(parts_of(stroke))),
  )
  claim every line in result.lines {
    any stroke in strokes {
      any part in parts_of(stroke) { identical(part, line) }
    }
  }

  var lines = List<Line>()
  for i, stroke in strokes {
    invariant identical(
      without_dots(lines),
      strokes[..i].flat_map(each => without_dots(parts_of(each))),
    )

    invariant every line in lines {
      any each in strokes {
        any part in parts_of(each) { identical(part, line) }
      }
    }

    kept = kept_of(parts_of(stroke), dot => is_on(tip_around(lines), dot))
    lines.append(kept)
  }

  Sketch.from_lines(lines)
}

// Takes back the lines of an earlier sketch. They aren't strokes, so smoothing them again would
// move them, and asking again whether a dot is on ice could lose it.
pub fn Sketch.from_lines(take lines: List<Line>) -> Sketch {
  claim identical(result.lines, lines)

  Sketch { tip: tip_around(lines), lines }
}

pub proof fn comes_back_the_same(sketch: Sketch) {
  claim if Sketch.from_lines(sketch.lines) returns back { identical(back, sketch) }
}

pub fn Sketch.is_partly_sunk(self) -> Bool {
  @lines.any(line => line.any(spot => spot.y > rounding))
}

pub fn Sketch.is_all_sunk(self) -> Bool { @tip is none and not @lines.is_empty() }

pub fn Sketch.add_stroke(edit self, stroke: [Point]) {
  spec kept = parts_of(stroke).filter(part => not is_dot(part) or is_on(old @tip, part))
  claim fails == kept.is_empty()
  claim if fails { identical(self, old self) } else { identical(@lines, old @lines + kept) }

  // Only a dot can be turned away for what was drawn before it.
  claim identical(without_dots(@lines), without_dots(old @lines) + without_dots(parts_of(stroke)))

  parts = parts_of(stroke)
  if parts.is_empty() { fail Refusal.under_water }
  lines = kept_of(parts, dot => is_on(@tip, dot))
  if lines.is_empty() { fail Refusal.too_small }

  @lines.append(lines)
  @tip = tip_around(@lines)
}
