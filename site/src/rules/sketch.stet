// Turns a child's strokes, which seldom meet up or reach the water, into one tip.
import ./line { Line, dry_parts, gaps_between, length_of, nearest_on, simplified }
import ./plane { Point, distance, point }
import ./shape { covers }
import ./skyline { skyline }
import ./tip { Tip }

// A line that stops this close to something was meant to reach it.
const near_miss = 22.0

// A shorter stroke is a dot, which can be an eye on the ice but can't stand by itself.
const shortest_stroke = 14.0

// The pen stops this far from the middle, which is well outside a window, to limit skyline's grid.
const edge_of_sheet = 2000.0

// `lines` are as they were drawn. `props` are unseen lines that close their gaps and hold them up.
pub type Sketch { pub readonly lines: List<Line>, props: List<Line>, pub readonly tip: Tip? }

pub type Refusal = under_water | too_small

pub fn Sketch.new() -> Sketch { Sketch { lines: [], props: [], tip: none } }

// Leaves out any stroke that's refused.
pub fn Sketch.of(strokes: [Line]) -> Sketch {
  var sketch = Sketch()
  for stroke in strokes {
    sketch.add_stroke(stroke) catch _ { continue }
  }

  sketch
}

pub fn Sketch.add_stroke(edit self, stroke: [Point]) {
  claim if fails { identical(self, old self) }

  on_sheet = stroke.map(spot => spot.map(along => along.clamp(-edge_of_sheet, edge_of_sheet)))
  parts = dry_parts(simplified(on_sheet, 0.4))
  if parts.is_empty() { fail Refusal.under_water }
  lines = parts.filter(part => length_of(part) >= shortest_stroke or @is_on_ice(part))
  if lines.is_empty() { fail Refusal.too_small }

  for line in lines {
    @props.append(@props_for(line))
    @lines.push(line)
  }

  @tip = Tip.of(skyline(@lines + @props))
}

fn Sketch.is_on_ice(self, line: [Point]) -> Bool {
  tip = @tip else return false
  rings: List<Line> = [tip.points]
  line.any(spot => covers(rings, spot))
}

fn Sketch.props_for(self, line: [Point]) -> List<Line> {
  start = line.first() else return []
  end = line.last() else return []
  var bridges = [start, end].filter_map(loose_end => @bridge_from(loose_end))
  if bridges.is_empty()
      and gaps_between([line.list()], @lines, near_miss).min_by(gap => gap.width()) is some(gap) {
    bridges.push([gap.from, gap.to])
  }

  is_attached = not bridges.is_empty() or @is_on_ice(line)
  is_loop = distance(start, end) <= max(near_miss, length_of(line) / 10.0)

  // A line that's added to the ice, such as a whisker, may end in the air. One that stands alone is
  // a hill, whose ends go down to the sea, or else a loop, which is given a stalk.
  var props = bridges
  if is_loop { props.push([start, end]) }
  for loose_end in [start, end] {
    if loose_end.y >= -near_miss or not (is_attached or is_loop) {
      props.push(down_from(loose_end))
    }
  }

  if is_loop and not is_attached {
    props.push(down_from(line.max_by(spot => spot.y) else start))
  }

  props
}

fn Sketch.bridge_from(self, loose_end: Point) -> Line? {
  nearest = try nearest_on(@lines + @props, loose_end)
  if distance(loose_end, nearest) <= near_miss { [loose_end, nearest] } else { none }
}

fn down_from(spot: Point) -> Line { [spot, point(spot.x, 0.0)] }
