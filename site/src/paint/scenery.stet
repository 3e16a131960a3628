// The polar dusk and the sea, behind the berg.
import browser
import ../rules/line { Line }
import ../rules/plane { point }
import ./easel { Easel, scatter }

pub fn paint_scenery(easel: Easel) {
  paint_sky(easel)
  easel.layer(() => paint_stars(easel))
  paint_hills(easel, 1, "#c598b4", 46.0)
  paint_hills(easel, 2, "#8c7bb0", 24.0)
  easel.in_water(() => {
    paint_sea(easel)
    paint_sunbeams(easel)
    paint_fish(easel)
  })
}

// The bright line of the surface goes in front of everything that floats, and so does the dark of
// the deep, where the canvas meets the page.
pub fn paint_foreground(easel: Easel) {
  ripples = [surface(easel)]
  easel.stroke_lines(ripples, "rgb(190 245 255 / 0.25)", 6.0)
  easel.stroke_lines(ripples, "rgb(235 253 255 / 0.9)", 1.5)

  top = easel.screen.y - 36.0
  easel.pen.fill_style =
    easel.gradient(top, easel.screen.y, [(0.0, "rgb(7 26 54 / 0)"), (1.0, "#071a36")])
  easel.pen.fill_rect(0, top, easel.screen.x, 36)
}

// The ripples are only for show, and lift nothing.
fn surface(easel: Easel) -> Line {
  List.filled_by((easel.screen.x / 12.0).to_int_clamped(0, 1000) + 2, i => {
    x = F64(i) * 12.0
    ripple = (x / 41.0 + easel.time * 1.3).sin() + 0.6 * (x / 19.0 - easel.time * 1.9).sin()
    point(x, easel.horizon() + 0.7 * ripple)
  })
}

fn paint_sky(easel: Easel) {
  easel.pen.fill_style = easel.gradient(0.0, easel.horizon(), [
    (0.0, "#171d4d"), (0.4, "#37458f"), (0.72, "#8672b3"), (0.9, "#e09aa9"), (1.0, "#fcc49f"),
  ])
  easel.pen.fill_rect(0, 0, easel.screen.x, easel.horizon() + 4.0)

  sun = point(easel.screen.x * 0.86, easel.horizon() - 20.0)
  easel.glow(sun, 220.0, "255 214 160", 0.6)
  easel.pen.fill_style = "#fff3d6"
  easel.fill_disc(sun, 24.0)
}

fn paint_stars(easel: Easel) {
  easel.pen.fill_style = "#ffffff"
  for i in 0..70 {
    height = scatter(i, 2).powi(2) * 0.6
    twinkle = 0.7 + 0.3 * (easel.time * (0.6 + scatter(i, 3)) + F64(i)).sin()
    easel.pen.global_alpha = (0.6 - height) * twinkle
    easel.fill_disc(
      point(scatter(i, 1) * easel.screen.x, height * easel.horizon()),
      0.6 + scatter(i, 4),
    )
  }
}

// The hills keep to the sides, which leaves the middle clear for the drawing.
fn paint_hills(easel: Easel, range: Int, color: Str, tallest: F64) {
  width = max(easel.screen.x, 900.0)
  left = (easel.screen.x - width) / 2.0
  ridge = List.filled_by(61, i => {
    share = F64(i) / 60.0
    rise = max((share - 0.47).abs() * 4.0 - 0.9, 0.0)
    swell = 0.6 + 0.4 * (share * 23.0 + F64(range)).sin()
    height = tallest * rise * swell * (0.55 + 0.6 * scatter(i, range))
    point(left + share * width, easel.horizon() - height)
  })

  base = easel.horizon() + 3.0
  easel.pen.fill_style = color
  easel.fill_polygon(ridge + [point(left + width, base), point(left, base)])
}

fn paint_sea(easel: Easel) {
  easel.pen.fill_style = easel.gradient(easel.horizon(), easel.screen.y, [
    (0.0, "#17749a"), (0.3, "#0e4b78"), (0.7, "#0a2b52"), (1.0, "#071a36"),
  ])
  easel.pen.fill_rect(0, easel.horizon() - 4.0, easel.screen.x, easel.screen.y)
}

fn paint_sunbeams(easel: Easel) {
  top = easel.horizon() - 4.0
  length = (easel.screen.y - top) * 0.85
  easel.pen.fill_style = easel.gradient(top, top + length, [
    (0.0, "rgb(170 235 255 / 0.1)"),
    (1.0, "rgb(170 235 255 / 0)"),
  ])
  for i in 0..9 {
    x = (F64(i) + scatter(i, 5)) / 8.0 * easel.screen.x + 18.0 * (easel.time * 0.3 + F64(i)).sin()
    width = 14.0 + 46.0 * scatter(i, 6)
    foot = x - length * 0.4
    easel.fill_polygon([
      point(x, top),
      point(x + width, top),
      point(foot + width * 2.4, top + length),
      point(foot, top + length),
    ])
  }
}

// Three shoals, which swim across and come round again.
fn paint_fish(easel: Easel) {
  easel.pen.fill_style = "rgb(150 215 240 / 0.3)"
  lap = easel.screen.x + 300.0
  for shoal in 0..3 {
    facing = if shoal == 1 { -1.0 } else { 1.0 }
    travelled = easel.time * facing * (16.0 + 7.0 * F64(shoal)) + lap * (0.2 + 0.33 * F64(shoal))
    depth = (easel.screen.y - easel.horizon()) * (0.3 + 0.22 * F64(shoal))
    for i in 0..7 {
      x = travelled.floor_mod(lap) - 210.0 + 120.0 * scatter(i, 10 + shoal)
      y = easel.horizon()
        + depth
        + 40.0 * scatter(i, 20 + shoal)
        + 3.0 * (easel.time + F64(i)).sin()
      body = [
        (8.0, 0.0), (3.0, -2.8), (-5.0, 0.0), (-9.0, -3.0), (-9.0, 3.0), (-5.0, 0.0), (3.0, 2.8),
      ]
      easel.fill_polygon(body.map(((along, down)) => point(x + along * facing, y + down)))
    }
  }
}
