// The berg once it's in the water.
import browser
import ../rules/berg { Berg }
import ../rules/floe { Grip }
import ./easel { Easel }
import ./ice { paint_grooves, paint_ice }

pub fn paint_berg(easel: Easel, berg: Berg) {
  floe = berg.floe
  easel.in_water(() => {
    easel.glow(
      easel.camera.to_screen(floe.position),
      floe.size() * easel.camera.zoom * 1.1,
      "80 200 255",
      0.3,
    )
  })

  paint_ice(easel, floe, 1.0, () => paint_grooves(easel, berg.grooves.value))
}

// An elastic line from the spot that's held to the hand.
pub fn paint_grip(easel: Easel, berg: Berg, grip: Grip) {
  held = easel.camera.to_screen(berg.floe.to_world(grip.spot))
  easel.stroke_lines([[held, easel.camera.to_screen(grip.target)]], "#ffd9a0", 2.5)
  easel.pen.fill_style = "#ffd9a0"
  easel.fill_disc(held, 6.0)
}
