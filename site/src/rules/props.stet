// Holds a drawing up, with unseen lines under whatever doesn't stand by itself.
import ./figure { Figure, figures_of }
import ./line { Line, bridge_between, gaps_along }
import ./plane { Bounds, Point, point }
import ./skyline { pen_radius }
import ./stroke { Stroke, is_high_up, fingertip }

// A prop that passes this close to a line could run into it on skyline's grid.
const graze = 3.0 * pen_radius

// The lines and dots, with all that joins them to each other and to the sea.
pub fn propped_up(lines: [Line], dots: [Line]) -> List<Line> {
  // Figures on the sea come first, and then the largest, so that a head is standing before its
  // mouth needs anything, and a hill before its whisker.
  figures = figures_of(lines.map(line => Stroke(line)))
    .sorted_by(figure => (not figure.stands_on_sea(), -room_taken_by(figure)))
  on_sea = figures[..figures.count(figure => figure.stands_on_sea())]
  var held_up = List<Line>(), props_so_far = List<List<Line>>()
  for figure in figures {
    bridges = props_so_far.flat_map(props => bridges_to_props(figure, props))

    // A prop that only comes down beside a foot in the sea holds nothing up.
    is_held = bridges.any(bridge => is_high_up(bridge) or not figure.stands_on_sea())
    props = if is_held { [] } else { props_for(figure, not bridges.is_empty(), on_sea, held_up) }
    held_up.append(bridges + props)
    if not props.is_empty() { props_so_far.push(props) }
    if not figure.stands_on_sea() { held_up.extend(figure.ink) }
  }

  var standing = on_sea.flat_map(figure => figure.ink) + held_up

  // A dot holds no line up. It was put on ice, but that may since have gone from under it.
  for dot in dots.map(line => Stroke(line)) {
    bridges = dot.bridges_to(standing)
    standing.append(if bridges.is_empty() { [prop_under(dot.lowest, standing)] } else { bridges })
    standing.extend(dot.ink)
  }

  standing
}

// The area of the box round a figure, taken down to the sea.
fn room_taken_by(figure: Figure) -> F64 { figure.bounds.size().x * -figure.bounds.low.y }

// A figure's props hold up a whisker that's stuck into their ice, but not a hill that they only
// pass through.
fn bridges_to_props(figure: Figure, props: [Line]) -> List<Line> {
  span = Bounds.around_all(props).grown(fingertip)
  figure.strokes
    .filter(stroke => stroke.bounds.meets(span))
    .filter(stroke => stroke.is_loop or stroke.ends.any(end => span.low.x <= end.x <= span.high.x))
    .flat_map(stroke => {
      from_ends = stroke.bridges_to(props)
      if from_ends.is_empty() and bridge_between(stroke.ink, props, fingertip) is some(bridge) {
        [bridge]
      } else {
        from_ends
      }
    })
}

// Only a figure's base is propped, which is the one stroke that no other holds up.
fn props_for(figure: Figure, meets_prop: Bool, on_sea: [Figure], held_up: [Line]) -> List<Line> {
  if figure.strokes.count(stroke => stroke.stands_on_sea()) > 1 { return [] }
  base = figure.strokes.max_by(stroke => stroke.bounds.high.y) else return []
  is_joined =
    figure.strokes.size > 1 or meets_prop or on_sea.any(other => figure.meets_at_foot(other))
  tops: List<Point> = if base.stands_on_sea() and is_joined {
    // A hill with one foot in the sea stays filled, but a leg or a leaning post is only a line.
    low_ends = base.ends.filter(end => not base.is_loop and end.y > base.bounds.low.y + fingertip)
    if not low_ends.any(end => end.y < -fingertip) { return [] }
    low_ends
  } else if base.is_loop {
    [base.lowest]
  } else {
    base.ends.list()
  }

  // What meets it only at its foot holds none of it up, so no prop stops there.
  standing = on_sea.filter(other => not figure.meets_at_foot(other)).flat_map(other => other.ink)
  others = (standing + held_up).filter(line => not base.ink.has(line))
  props = tops.map(top => prop_under(top, others))
  props
    + figure.strokes.filter(stroke => stroke != base).flat_map(stroke => stroke.bridges_to(props))
}

// A prop stops at the first standing line beneath it. If it went on to the sea, it would shut in
// the sky under that line. It starts looking a little way down, past whatever is beside its top.
fn prop_under(top: Point, standing: [Line]) -> Line {
  sea = point(top.x, 0.0)
  start = point(top.x, min(top.y + fingertip, 0.0))
  landing = gaps_along(start, sea, standing, graze).min_by(gap => gap.from.y) else return [top, sea]
  [top, landing.from, landing.to]
}
