// Sorts strokes into figures, which are the sets of them that hold each other up. A bridge is an
// unseen line across the gap between two things that meet, or nearly do.
import ./foot { is_above_foot, parts_above_foot }
import ./line { Line, bridge_between }
import ./plane { Bounds }
import ./skyline { pen_radius }
import ./stroke { Stroke, fingertip }

// Lines that are this close have ice that touches.
const touch = 2.0 * pen_radius

// `ink` has the strokes and the bridges between them, and is all in one piece.
pub type Figure {
  pub readonly strokes: List<Stroke>,
  pub readonly ink: List<Line>,
  pub readonly bounds: Bounds,
  ink_above_foot: List<Line>,
}

// Why two figures are joined.
type Join = touching_above_foot | one_is_in_air

// Strokes hold each other up wherever they touch or cross, unless they both stand in the sea and
// that's at the foot. A gap along their sides is only closed for one that's in the air, since
// between two that are standing it would just shut in the sky.
pub fn figures_of(strokes: [Stroke]) -> List<Figure> {
  var figures = List.filled_by(strokes.size, i => with_end_gaps_closed(strokes, i))
  figures = joined(figures, touch, :touching_above_foot)
  figures = joined(figures, touch, :one_is_in_air)
  joined(figures, fingertip, :one_is_in_air)
}

pub fn Figure.strokes_in_sea(self) -> Int { @strokes.count(stroke => stroke.stands_in_sea()) }
pub fn Figure.stands_in_sea(self) -> Bool { @strokes.any(stroke => stroke.stands_in_sea()) }

// The stroke that comes lowest, and holds up the rest.
pub fn Figure.base(self) -> read Stroke {
  @strokes.max_by(stroke => stroke.bounds.high.y) else panic("a figure has a stroke")
}

pub fn Figure.is_held_by(self, bridge: Line) -> Bool {
  is_above_foot(bridge) or not @stands_in_sea()
}

// Two figures that touch hold none of each other up, or they would have been joined.
pub fn Figure.touches(self, other: Figure) -> Bool {
  @bounds.grown(touch).meets(other.bounds)
    and self != other
    and bridge_between(@ink, other.ink, touch) is not none
}

// One stroke as a figure. A gap of up to a fingertip at either of its ends is always closed.
fn with_end_gaps_closed(strokes: [Stroke], index: Int) -> Figure {
  stroke = strokes[index]
  var bridges = List<Line>()
  for i, other in strokes {
    if i != index and stroke.bounds.grown(fingertip).meets(other.bounds) {
      bridges.append(stroke.bridges_to(other.ink))
    }
  }

  ink = stroke.ink + bridges
  ink_above_foot = stroke.ink.flat_map(parts_above_foot) + bridges.filter(is_above_foot)
  Figure { strokes: [stroke], bounds: Bounds.around_all(ink), ink, ink_above_foot }
}

// Bridges the figures that come within `reach` of each other.
fn joined(figures: [Figure], reach: F64, join: Join) -> List<Figure> {
  var apart = List<Figure>()
  for figure in figures {
    var grown = figure
    for other in take replace(edit apart, []) {
      found = match join {
        _ if not figure.bounds.grown(reach).meets(other.bounds) => none
        :touching_above_foot => bridge_above_foot(figure, other, reach)
        :one_is_in_air if grown.stands_in_sea() and other.stands_in_sea() => none
        :one_is_in_air => bridge_between(figure.ink, other.ink, reach)
      }

      if found is some(bridge) { grown.join(other, bridge) } else { apart.push(other) }
    }

    apart.push(grown)
  }

  apart
}

fn bridge_above_foot(figure: Figure, other: Figure, reach: F64) -> Line? {
  bridge = try bridge_between(figure.ink_above_foot, other.ink_above_foot, reach)
  if is_above_foot(bridge) { bridge } else { none }
}

fn Figure.join(edit self, take other: Figure, take bridge: Line) {
  Figure { strokes, ink, bounds, ink_above_foot } = take other
  @bounds = @bounds.joined(bounds)
  @strokes.append(strokes)
  @ink.append(ink)
  @ink.push(bridge)
  @ink_above_foot.append(ink_above_foot)
}
