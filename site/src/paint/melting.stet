// The warm brush, and what it leaves behind.
import browser
import ../rules/bite { Disc }
import ../rules/debris { Debris, Puff }
import ../rules/line { Line }
import ./easel { Easel }
import ./ice { paint_ice }

pub fn paint_brush(easel: Easel, brush: Disc, is_pressed: Bool) {
  center = easel.camera.to_screen(brush.center)
  radius = brush.radius * easel.camera.zoom
  flicker = 1.0 + 0.05 * (easel.time * 9.0).sin()
  easel.glow(center, radius * 2.6 * flicker, "255 150 60", if is_pressed { 0.85 } else { 0.45 })
  easel.glow(center, radius * flicker, "255 240 190", if is_pressed { 1.0 } else { 0.5 })
  easel.stroke_circle(center, radius, "rgb(255 205 130 / 0.9)")
}

pub fn paint_debris(easel: Easel, debris: Debris, grooves: [Line]) {
  for chip in debris.chips {
    easel.layer(() => {
      easel.pen.global_alpha = min(chip.life * 1.5, 1.0)
      paint_ice(easel, chip.floe, grooves)
    })
  }

  for puff in debris.puffs { paint_puff(easel, puff) }
}

// It's a bubble under the water, and steam once it's out.
fn paint_puff(easel: Easel, puff: Puff) {
  center = easel.camera.to_screen(puff.place)
  radius = puff.size * easel.camera.zoom
  if puff.place.y > 0.0 {
    easel.stroke_circle(center, radius, "rgb(235 252 255 / {(puff.life * 0.8).to_fixed(2)})")
  } else {
    easel.glow(center, radius * (9.0 - 6.0 * puff.life), "255 255 255", puff.life * 0.5)
  }
}
