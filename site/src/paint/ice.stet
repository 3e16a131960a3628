// Ice, which is white in the air and blue under the water.
import browser
import math { tau }
import ../rules/floe { Floe }
import ../rules/line { Line }
import ../rules/plane { Bounds, Point, point }
import ./easel { Easel, scatter }

const facet_size = 62.0

const facet_shades: List<Text> = [
  "rgb(40 110 200 / 0.13)",
  "rgb(40 120 200 / 0.07)",
  "rgb(40 130 200 / 0.02)",
  "rgb(255 255 255 / 0.06)",
  "rgb(255 255 255 / 0.13)",
]

// `paint_markings` paints on the ice, in the coordinates that it was drawn in. `depths_shown` fades
// in the part that's under water, from 0 to 1.
pub fn paint_ice(easel: Easel, floe: Floe, depths_shown: F64, paint_markings: fn()) {
  bounds = floe.bounds()
  (top, bottom) = (easel.camera.to_screen(bounds.low).y, easel.camera.to_screen(bounds.high).y)
  horizon = easel.horizon()
  facets = facets_by_shade(floe)
  white = easel.gradient(top, max(horizon, top + 1.0), [
    (0.0, "#ffffff"), (0.6, "#eaf6ff"), (1.0, "#c9e8fb"),
  ])
  blue = easel.gradient(horizon, max(bottom, horizon + 1.0), [
    (0.0, "#7fe0f2"), (0.35, "#43b2e2"), (1.0, "#1c68bd"),
  ])

  easel.in_air(() => paint_body(easel, floe, white, facets, paint_markings))

  if depths_shown > 0.0 {
    easel.in_water(() => {
      easel.pen.global_alpha *= depths_shown
      paint_body(easel, floe, blue, facets, paint_markings)
    })
  }
}

// The pen's lines stay on the ice as grooves, so a face is still a face after the berg has rolled.
pub fn paint_grooves(easel: Easel, lines: [Line]) {
  easel.stroke_lines(lines, "rgb(28 98 168 / 0.62)", max(3.2, 1.4 / easel.camera.zoom))
}

fn paint_body(
  easel: Easel,
  floe: Floe,
  color: CanvasGradient,
  facets: [List<Line>],
  paint_markings: fn(),
) {
  on_ice(easel, floe, () => trace_outline(easel, floe))
  easel.pen.fill_style = color
  easel.pen.fill()
  easel.pen.clip()
  on_ice(easel, floe, () => {
    paint_facets(easel, facets)
    paint_markings()
    trace_outline(easel, floe)
  })

  // The clip leaves just the inner half of these, as light caught in the edge.
  for (width, shine) in [(14.0, "rgb(255 255 255 / 0.1)"), (2.5, "rgb(255 255 255 / 0.6)")] {
    easel.pen.line_width = width
    easel.pen.stroke_style = shine
    easel.pen.stroke()
  }
}

fn on_ice(easel: Easel, floe: Floe, paint: fn()) {
  origin = floe.to_world(point(0.0, 0.0))
  easel.in_world(() => {
    easel.pen.translate(origin.x, origin.y)
    easel.pen.rotate(floe.tilt)
    paint()
  })
}

fn trace_outline(easel: Easel, floe: Floe) {
  easel.pen.begin_path()
  for ring in floe.rings.value {
    easel.trace(ring)
    easel.pen.close_path()
  }
}

fn paint_facets(easel: Easel, facets: [List<Line>]) {
  for shade, triangles in facets {
    easel.pen.begin_path()
    for triangle in triangles { easel.trace(triangle) }
    easel.pen.fill_style = facet_shades[shade]
    easel.pen.fill()
  }
}

// The facets are a crooked lattice of triangles that's fixed in the ice. Each faces its own way, so
// they catch the light in turn as the berg rolls.
fn facets_by_shade(floe: Floe) -> List<List<Line>> {
  bounds = Bounds.around(floe.rings.value.flat_map(ring => ring))
  shades = facet_shades.size
  var facets = List.filled(shades, List<Line>())
  for row in cell_of(bounds.low.y) - 1..=cell_of(bounds.high.y) + 1 {
    for column in cell_of(bounds.low.x) - 1..=cell_of(bounds.high.x) + 1 {
      for half, triangle in triangles_of(column, row) {
        light = 0.5 + 0.5 * (tau * scatter(column * 2 + half, row + 99) + floe.tilt).cos()
        facets[(light * F64(shades)).floor().to_int_clamped(0, shades - 1)].push(triangle)
      }
    }
  }

  facets
}

fn cell_of(along: F64) -> Int { (along / facet_size).floor().to_int_clamped(-1000, 1000) }

fn triangles_of(column: Int, row: Int) -> List<Line> {
  (a, b) = (facet_corner(column, row), facet_corner(column + 1, row))
  (c, d) = (facet_corner(column + 1, row + 1), facet_corner(column, row + 1))
  if scatter(row, column + 7) < 0.5 { [[a, b, c], [a, c, d]] } else { [[a, b, d], [b, c, d]] }
}

fn facet_corner(column: Int, row: Int) -> Point {
  crook = point(scatter(column, row), scatter(column + 50, row - 50)) - 0.5
  (point(F64(column), F64(row)) + crook * 0.7) * facet_size
}
