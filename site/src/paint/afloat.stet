// The berg once it's in the water.
import browser
import ../rules/berg { Berg }
import ../rules/floe { Grip }
import ../rules/plane { point }
import ../rules/stripes { Stripe }
import ./easel { Easel }
import ./ice { paint_grooves, paint_ice }

const stripe_colors: List<Text> = ["#ff7f8f", "#ffc24d", "#3fdc9b", "#b78cff", "#ff9a4d"]

pub fn paint_berg(easel: Easel, berg: Berg) {
  floe = berg.floe
  easel.in_water(() => {
    easel.glow(
      easel.camera.to_screen(floe.position),
      floe.size() * easel.camera.zoom * 1.1,
      "80 200 255",
      0.3,
    )
  })

  paint_ice(easel, floe, 1.0, () => {
    for stripe in berg.stripes() { paint_stripe(easel, stripe, floe.size()) }
    paint_grooves(easel, berg.grooves.value)
  })
}

fn paint_stripe(easel: Easel, stripe: Stripe, berg_size: F64) {
  waterline = stripe.mark.waterline
  color = stripe_colors[stripe.mark.number.floor_mod(stripe_colors.size)]
  line = [point(-20_000.0, waterline.level), point(20_000.0, waterline.level)].list()
  for (width, opacity) in [(0.04, 0.25), (0.016, 0.85)] {
    easel.layer(() => {
      easel.pen.rotate(-waterline.tilt)
      easel.pen.global_alpha *= stripe.strength * opacity
      easel.stroke_lines([line], color, berg_size * width)
    })
  }
}

// An elastic line from the spot that's held to the hand.
pub fn paint_grip(easel: Easel, berg: Berg, grip: Grip) {
  held = easel.camera.to_screen(berg.floe.to_world(grip.spot))
  easel.stroke_lines([[held, easel.camera.to_screen(grip.target)]], "#ffd9a0", 2.5)
  easel.pen.fill_style = "#ffd9a0"
  easel.fill_disc(held, 6.0)
}
