// The berg once it's in the water.
import browser
import ../rules/berg { Berg }
import ../rules/floe { Grip }
import ./easel { Easel }
import ./ice { paint_ice }

pub fn paint_berg(easel: Easel, berg: Berg) {
  middle = easel.camera.to_screen(berg.floe.position)
  radius = berg.floe.size() * easel.camera.zoom * 1.1
  easel.in_water(() => easel.glow(middle, radius, "80 200 255", 0.3))
  paint_ice(easel, berg.floe, berg.grooves.value, stripes: berg.stripes())
}

// An elastic line from the spot that's held to the hand.
pub fn paint_grip(easel: Easel, berg: Berg, grip: Grip) {
  held = easel.camera.to_screen(berg.floe.to_world(grip.spot))
  easel.stroke_lines([[held, easel.camera.to_screen(grip.target)]], "#ffd9a0", 2.5)
  easel.pen.fill_style = "#ffd9a0"
  easel.fill_disc(held, 6.0)
}
