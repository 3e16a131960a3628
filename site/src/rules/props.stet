// Holds a drawing up with props, which are unseen lines under whatever doesn't stand by itself.
// The rules are README.md's, under "Holding a drawing up".
import ./figure { Figure, figures_of }
import ./line { Line, bridge_between, gaps_along }
import ./plane { Bounds, Point, point }
import ./skyline { pen_radius }
import ./stroke { Stroke, fingertip }

// A prop that passes this close to a line could run into it on skyline's grid.
const graze = 3.0 * pen_radius

// How a figure stands, before it has any props of its own.
type Footing =
  // Two of its strokes stand in the sea, or another figure's props hold it up.
  | held
  // None of its strokes reaches the sea.
  | in_air
  // It's one stroke that stands in the sea, and meets nothing.
  | alone
  // Just one of its strokes stands in the sea, and that meets another stroke or a prop.
  | on_one_stroke

// Where a figure is propped, by its footing and the form of its base.
fn tops_of_props(footing: Footing, base: Stroke) -> List<Point> {
  match (footing, base.form) {
    (:held, _) => []
    (:in_air | :alone, :loop) => [base.lowest]
    (:in_air | :alone, :hill | :post) => base.ends.list()
    (:on_one_stroke, :hill) => base.low_ends()
    (:on_one_stroke, :loop | :post) => []
  }
}

// The lines, with all that joins them to each other and to the sea.
pub fn propped_up(lines: [Line]) -> List<Line> {
  // Figures in the sea come first, and then the largest, so that a head is standing before its
  // mouth needs anything, and a hill before its whisker.
  figures = figures_of(lines.map(line => Stroke(line)))
    .sorted_by(figure => (not figure.stands_in_sea(), -room_taken_by(figure)))
  var standing = Standing { in_sea: figures[..figures.count(figure => figure.stands_in_sea())] }
  for figure in figures { standing.hold_up(figure) }
  standing.in_sea.flat_map(figure => figure.ink) + standing.added
}

// A dot holds no line up, so the dots come last. Each was put on ice, but gets a stalk if that has
// since gone from under it.
pub fn with_dots_held_up(take standing: List<Line>, dots: [Line]) -> List<Line> {
  for dot in dots.map(line => Stroke(line)) {
    bridges = dot.bridges_to(standing)
    standing.append(if bridges.is_empty() { [prop_under(dot.lowest, standing)] } else { bridges })
    standing.extend(dot.ink)
  }

  standing
}

// The area of the box round a figure, taken down to the sea.
fn room_taken_by(figure: Figure) -> F64 { figure.bounds.size().x * -figure.bounds.low.y }

// What's standing so far. `added` is all of it but the figures in the sea, and `props` has each
// figure's props again, for later figures to meet.
type Standing { in_sea: [Figure], added: List<Line> = [], props: List<List<Line>> = [] }

fn Standing.hold_up(edit self, figure: Figure) {
  bridges = @props.flat_map(props => bridges_to_props(figure, props))
  props = @props_for(figure, @footing_of(figure, bridges))
  @added.append(bridges + props)
  if not figure.stands_in_sea() { @added.extend(figure.ink) }
  if not props.is_empty() { @props.push(props) }
}

// `bridges` join the figure to the props that it meets.
fn Standing.footing_of(self, figure: Figure, bridges: [Line]) -> Footing {
  if figure.strokes_in_sea() > 1 or bridges.any(bridge => figure.is_held_by(bridge)) {
    :held
  } else if not figure.stands_in_sea() {
    :in_air
  } else if figure.strokes.size == 1
      and bridges.is_empty()
      and not @in_sea.any(other => figure.touches(other)) {
    :alone
  } else {
    :on_one_stroke
  }
}

// Only a figure's base is propped. Any gaps from its other strokes to those props are closed.
fn Standing.props_for(self, figure: Figure, footing: Footing) -> List<Line> {
  base = figure.base()
  tops = tops_of_props(footing, base)
  if tops.is_empty() { return [] }

  landings = @lines_that_could_hold(figure).filter(line => not base.ink.has(line))
  props = tops.map(top => prop_under(top, landings))
  props
    + figure.strokes.filter(stroke => stroke != base).flat_map(stroke => stroke.bridges_to(props))
}

fn Standing.lines_that_could_hold(self, figure: Figure) -> List<Line> {
  @in_sea.filter(other => not figure.touches(other)).flat_map(other => other.ink) + @added
}

// A figure's props hold up a whisker that's stuck into their ice, but not a hill that they only
// pass through.
fn bridges_to_props(figure: Figure, props: [Line]) -> List<Line> {
  span = Bounds.around_all(props).grown(fingertip)
  figure.strokes
    .filter(stroke => stroke.bounds.meets(span))
    .filter(
      stroke => stroke.form == :loop or stroke.ends.any(end => span.low.x <= end.x <= span.high.x)
    )
    .flat_map(stroke => {
      from_ends = stroke.bridges_to(props)
      if from_ends.is_empty() and bridge_between(stroke.ink, props, fingertip) is some(bridge) {
        [bridge]
      } else {
        from_ends
      }
    })
}

// A prop stops at the first standing line beneath it. If it went on to the sea, it would shut in
// the sky under that line. It starts looking a little way down, past whatever is beside its top.
fn prop_under(top: Point, standing: [Line]) -> Line {
  sea = point(top.x, 0.0)
  start = point(top.x, min(top.y + fingertip, 0.0))
  landing = gaps_along(start, sea, standing, graze).min_by(gap => gap.from.y) else return [top, sea]
  [top, landing.from, landing.to]
}
