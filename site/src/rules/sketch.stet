// Turns a child's strokes, which seldom meet up or reach the water, into one tip.
import ./line { Line, dry_parts, length_of, simplified }
import ./plane { Point }
import ./props { propped_up }
import ./shape { covers }
import ./skyline { skyline }
import ./tip { Tip }

// A shorter stroke is a dot, which can be an eye on the ice but can't stand by itself.
const shortest_stroke = 14.0

// The pen stops this far from the middle, which is well outside a window, to limit skyline's grid.
const edge_of_sheet = 2000.0

// `lines` are as they were drawn.
pub type Sketch { pub readonly lines: List<Line>, pub readonly tip: Tip? }

pub type Refusal = under_water | too_small

pub fn Sketch.new() -> Sketch { Sketch { lines: [], tip: none } }

// Leaves out any stroke that would be refused. Only a dot needs the ice worked out along the way.
pub fn Sketch.of(strokes: [Line]) -> Sketch {
  var lines = List<Line>()
  for stroke in strokes {
    lines.append(
      parts_of(stroke).filter(part => not is_dot(part) or is_on(tip_around(lines), part))
    )
  }

  Sketch { tip: tip_around(lines), lines }
}

pub fn Sketch.add_stroke(edit self, stroke: [Point]) {
  claim if fails { identical(self, old self) }

  parts = parts_of(stroke)
  if parts.is_empty() { fail Refusal.under_water }
  lines = parts.filter(part => not is_dot(part) or is_on(@tip, part))
  if lines.is_empty() { fail Refusal.too_small }

  @lines.append(lines)
  @tip = tip_around(@lines)
}

fn parts_of(stroke: [Point]) -> List<Line> {
  on_sheet = stroke.map(spot => spot.map(along => along.clamp(-edge_of_sheet, edge_of_sheet)))
  dry_parts(simplified(on_sheet, 0.4))
}

fn is_on(ice: Tip?, line: [Point]) -> Bool {
  tip = ice else return false
  rings: List<Line> = [tip.points]
  line.any(spot => covers(rings, spot))
}

// The ice is worked out afresh from all the lines, so nothing is left over from an earlier stroke.
// They're sorted first, so that not even a tie can go by which was drawn first. Dots aren't, since
// one may have been put on the edge of another.
fn tip_around(drawn: [Line]) -> Tip? {
  lines =
    drawn.filter(line => not is_dot(line)).sorted_by(line => line.map(spot => (spot.x, spot.y)))
  Tip.of(skyline(propped_up(lines, drawn.filter(line => is_dot(line)))))
}

fn is_dot(line: [Point]) -> Bool { length_of(line) < shortest_stroke }
