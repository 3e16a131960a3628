// Sorts strokes into figures, which are the sets of them that hold each other up.
import ./line { Line, bridge_between }
import ./plane { Bounds }
import ./skyline { pen_radius }
import ./stroke { Stroke, near_miss }

// `ink` has the strokes and the bridges between them, and is all in one piece.
pub type Figure {
  pub readonly strokes: List<Stroke>,
  pub readonly ink: List<Line>,
  pub readonly bounds: Bounds,
}

pub fn Figure.stands_on_sea(self) -> Bool { @strokes.any(stroke => stroke.stands_on_sea()) }

pub fn figures_of(strokes: [Stroke]) -> List<Figure> {
  var singles = List<Figure>()
  for i, stroke in strokes {
    var ink = stroke.ink
    for j, other in strokes {
      if i != j and stroke.bounds.grown(near_miss).meets(other.bounds) {
        ink.append(stroke.bridges_to(other.ink))
      }
    }

    singles.push(Figure { strokes: [stroke], bounds: Bounds.around_all(ink), ink })
  }

  // Away from the ends, a gap is only closed to hold something up. Between two figures that are
  // both standing, a bridge would just shut in the sky.
  touching = joined(singles, 2.0 * pen_radius, (_, _) => true)
  joined(touching, near_miss, (one, other) => not (one.stands_on_sea() and other.stands_on_sea()))
}

// Bridges the figures that come within `reach` of each other.
fn joined(figures: [Figure], reach: F64, may_join: fn(Figure, Figure) -> Bool) -> List<Figure> {
  var apart = List<Figure>()
  for figure in figures {
    var grown = figure
    for other in take replace(edit apart, []) {
      if figure.bounds.grown(reach).meets(other.bounds)
          and may_join(grown, other)
          and bridge_between(figure.ink, other.ink, reach) is some(bridge) {
        Figure { strokes, ink, bounds } = take other
        grown.bounds = grown.bounds.joined(bounds)
        grown.strokes.append(strokes)
        grown.ink.append(ink)
        grown.ink.push(bridge)
      } else {
        apart.push(other)
      }
    }

    apart.push(grown)
  }

  apart
}
