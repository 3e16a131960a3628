// The facets are a crooked lattice of triangles that's fixed in the ice. Each faces its own way, so
// they catch the light in turn as the berg rolls.
import browser
import math { tau }
import ../rules/floe { Floe }
import ../rules/line { Line }
import ../rules/plane { Bounds, Point, point }
import ./easel { Easel, scatter }

const shades: List<Text> = [
  "rgb(40 110 200 / 0.13)",
  "rgb(40 120 200 / 0.07)",
  "rgb(40 130 200 / 0.02)",
  "rgb(255 255 255 / 0.06)",
  "rgb(255 255 255 / 0.13)",
]

// The triangles of each shade.
pub type Facets { by_shade: List<List<Line>> }

// Their size goes by the drawing's, so any berg has about as many, and melting doesn't move them.
pub fn Facets.new(floe: Floe, drawing: [Line]) -> Facets {
  size = max(Bounds.around_all(drawing).size().length() / 7.0, 16.0)
  bounds = Bounds.around_all(floe.rings.value).grown(size)
  var by_shade = List.filled(shades.size, List<Line>())
  for row in cell_of(bounds.low.y / size)..=cell_of(bounds.high.y / size) {
    for column in cell_of(bounds.low.x / size)..=cell_of(bounds.high.x / size) {
      for half, triangle in triangles_of(column, row, size) {
        light = 0.5 + 0.5 * (tau * scatter(column * 2 + half, row + 99) + floe.tilt).cos()
        shade = (light * F64(shades.size)).floor().to_int_clamped(0, shades.size - 1)
        by_shade[shade].push(triangle)
      }
    }
  }

  Facets { by_shade }
}

pub fn Facets.paint(self, easel: Easel) {
  for shade, triangles in @by_shade {
    easel.pen.begin_path()
    for triangle in triangles { easel.trace(triangle) }
    easel.pen.fill_style = shades[shade]
    easel.pen.fill()
  }
}

fn cell_of(along: F64) -> Int { along.floor().to_int_clamped(-50, 50) }

fn triangles_of(column: Int, row: Int, size: F64) -> List<Line> {
  (a, b) = (corner(column, row) * size, corner(column + 1, row) * size)
  (c, d) = (corner(column + 1, row + 1) * size, corner(column, row + 1) * size)
  if scatter(row, column + 7) < 0.5 { [[a, b, c], [a, c, d]] } else { [[a, b, d], [b, c, d]] }
}

fn corner(column: Int, row: Int) -> Point {
  crook = point(scatter(column, row), scatter(column + 50, row - 50)) - 0.5
  point(F64(column), F64(row)) + crook * 0.7
}
