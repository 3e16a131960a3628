// Sorts strokes into figures, which are the sets of them that hold each other up.
import ./line { Line, bridge_between }
import ./plane { Bounds }
import ./skyline { pen_radius }
import ./stroke { Stroke, is_high_up, fingertip, upper_parts }

// Lines that are this close have ice that touches.
const touch = 2.0 * pen_radius

// `ink` has the strokes and the bridges between them, and is all in one piece. `upper_ink` is as
// much of it as is clear of the water by a fingertip.
pub type Figure {
  pub readonly strokes: List<Stroke>,
  pub readonly ink: List<Line>,
  pub readonly bounds: Bounds,
  upper_ink: List<Line>,
}

pub fn Figure.stands_on_sea(self) -> Bool { @strokes.any(stroke => stroke.stands_on_sea()) }

// Figures that touch would have been joined, unless they both stand in the sea and meet only there.
pub fn Figure.meets_at_foot(self, other: Figure) -> Bool {
  @bounds.grown(touch).meets(other.bounds)
    and self != other
    and bridge_between(@ink, other.ink, touch) is not none
}

pub fn figures_of(strokes: [Stroke]) -> List<Figure> {
  var singles = List<Figure>()
  for i, stroke in strokes {
    var bridges = List<Line>()
    for j, other in strokes {
      if i != j and stroke.bounds.grown(fingertip).meets(other.bounds) {
        bridges.append(stroke.bridges_to(other.ink))
      }
    }

    ink = stroke.ink + bridges
    upper_ink = stroke.ink.flat_map(upper_parts) + bridges.filter(is_high_up)
    singles.push(Figure { strokes: [stroke], bounds: Bounds.around_all(ink), ink, upper_ink })
  }

  // Near the water, or across a gap that's away from the ends, figures are only joined to hold one
  // of them up. Between two that are both standing, a bridge would just shut in the sky.
  high_up = joined(singles, touch, :high_up)
  joined(joined(high_up, touch, :to_hold_up), fingertip, :to_hold_up)
}

type Join = high_up | to_hold_up

// Bridges the figures that come within `reach` of each other.
fn joined(figures: [Figure], reach: F64, join: Join) -> List<Figure> {
  var apart = List<Figure>()
  for figure in figures {
    var grown = figure
    for other in take replace(edit apart, []) {
      found = match join {
        _ if not figure.bounds.grown(reach).meets(other.bounds) => none
        :high_up => bridge_high_up(figure, other, reach)
        :to_hold_up if grown.stands_on_sea() and other.stands_on_sea() => none
        :to_hold_up => bridge_between(figure.ink, other.ink, reach)
      }

      if found is some(bridge) {
        Figure { strokes, ink, bounds, upper_ink } = take other
        grown.bounds = grown.bounds.joined(bounds)
        grown.strokes.append(strokes)
        grown.ink.append(ink)
        grown.ink.push(bridge)
        grown.upper_ink.append(upper_ink)
      } else {
        apart.push(other)
      }
    }

    apart.push(grown)
  }

  apart
}

// Lines that part from each other near the water are closest just where their upper ink begins.
fn bridge_high_up(figure: Figure, other: Figure, reach: F64) -> Line? {
  bridge = try bridge_between(figure.upper_ink, other.upper_ink, reach)
  if is_high_up(bridge) { bridge } else { none }
}
