// Ice, which is white in the air and blue under the water.
import browser
import ../rules/floe { Floe }
import ../rules/line { Line }
import ../rules/plane { point }
import ../rules/stripes { Stripe }
import ./easel { Easel }
import ./facets { Facets }

const stripe_colors: List<Text> = ["#ff7f8f", "#ffc24d", "#3fdc9b", "#b78cff", "#ff9a4d"]

// `depths_shown` fades in the part that's under water, from 0 to 1.
pub fn paint_ice(
  easel: Easel,
  floe: Floe,
  grooves: [Line],
  stripes: [Stripe] = [],
  depths_shown: F64 = 1.0,
) {
  bounds = floe.bounds()
  (top, bottom) = (easel.camera.to_screen(bounds.low).y, easel.camera.to_screen(bounds.high).y)
  horizon = easel.horizon()
  white = easel.gradient(top, max(horizon, top + 1.0), [
    (0.0, "#ffffff"), (0.6, "#eaf6ff"), (1.0, "#c9e8fb"),
  ])
  blue = easel.gradient(horizon, max(bottom, horizon + 1.0), [
    (0.0, "#7fe0f2"), (0.35, "#43b2e2"), (1.0, "#1c68bd"),
  ])

  markings = Markings { facets: Facets(floe, grooves), stripes, grooves }
  easel.in_air(() => paint_body(easel, floe, white, markings))
  easel.in_water(() => {
    easel.pen.global_alpha *= depths_shown
    paint_body(easel, floe, blue, markings)
  })
}

// The pen's lines stay on the ice as grooves, so a face is still a face after the berg has rolled.
pub fn paint_grooves(easel: Easel, lines: [Line]) {
  easel.stroke_lines(lines, "rgb(28 98 168 / 0.62)", max(3.2, 1.4 / easel.camera.zoom))
}

data Markings { facets: Facets, stripes: [Stripe], grooves: [Line] }

fn paint_body(easel: Easel, floe: Floe, color: CanvasGradient, markings: Markings) {
  on_ice(easel, floe, () => trace_outline(easel, floe))
  easel.pen.fill_style = color
  easel.pen.fill()
  easel.pen.clip()
  on_ice(easel, floe, () => {
    markings.facets.paint(easel)
    for stripe in markings.stripes { paint_stripe(easel, floe, stripe) }
    paint_grooves(easel, markings.grooves)
    trace_outline(easel, floe)
  })

  // The clip leaves just the inner half of these, as light caught in the edge.
  for (width, shine) in [(14.0, "rgb(255 255 255 / 0.1)"), (2.5, "rgb(255 255 255 / 0.6)")] {
    easel.pen.line_width = width
    easel.pen.stroke_style = shine
    easel.pen.stroke()
  }
}

// Runs `paint` in the coordinates that the ice was drawn in.
fn on_ice(easel: Easel, floe: Floe, paint: fn()) {
  origin = floe.to_world(point(0.0, 0.0))
  easel.in_world(() => {
    easel.pen.translate(origin.x, origin.y)
    easel.pen.rotate(floe.tilt)
    paint()
  })
}

fn trace_outline(easel: Easel, floe: Floe) {
  easel.pen.begin_path()
  for ring in floe.rings.value {
    easel.trace(ring)
    easel.pen.close_path()
  }
}

fn paint_stripe(easel: Easel, floe: Floe, stripe: Stripe) {
  waterline = stripe.mark.waterline
  color = stripe_colors[stripe.mark.number.floor_mod(stripe_colors.size)]
  line: Line = [point(-20_000.0, waterline.level), point(20_000.0, waterline.level)]
  for (width, opacity) in [(0.04, 0.25), (0.016, 0.85)] {
    easel.layer(() => {
      easel.pen.rotate(-waterline.tilt)
      easel.pen.global_alpha *= stripe.strength * opacity
      easel.stroke_lines([line], color, floe.size() * width)
    })
  }
}
