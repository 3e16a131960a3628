// What every part of the picture is painted with.
import browser
import math { tau }
import ../rules/camera { Camera }
import ../rules/plane { Point }

// `screen` is the canvas's size in CSS pixels, and `time` is in seconds.
pub data Easel { pen: CanvasRenderingContext2D, camera: Camera, screen: Point, time: F64 }

pub fn Easel.horizon(self) -> F64 { @camera.origin.y.round() }

// Whatever `paint` changes about the pen, such as its clip, is put back afterward.
pub fn Easel.layer(self, paint: fn()) {
  @pen.save()
  paint()
  @pen.restore()
}

// Runs `paint` in the world's coordinates.
pub fn Easel.in_world(self, paint: fn()) {
  @layer(() => {
    @pen.translate(@camera.origin.x, @camera.origin.y)
    @pen.scale(@camera.zoom, @camera.zoom)
    paint()
  })
}

// Adds a line to the pen's path. One of a single point shows as a dot.
pub fn Easel.trace(self, line: [Point]) {
  first = line.first() else return
  @pen.move_to(first.x, first.y)
  for spot in line[1..] { @pen.line_to(spot.x, spot.y) }
  if line.size == 1 { @pen.line_to(first.x + 0.01, first.y) }
}

pub fn Easel.stroke_lines(self, lines: [List<Point>], color: Str, width: F64) {
  @pen.begin_path()
  for line in lines { @trace(line) }
  @pen.stroke_style = color
  @pen.line_width = width
  @pen.stroke()
}

pub fn Easel.stroke_circle(self, center: Point, radius: F64, color: Str) {
  @pen.begin_path()
  @pen.arc(center.x, center.y, radius, 0, tau)
  @pen.stroke_style = color
  @pen.line_width = 1.5
  @pen.stroke()
}

pub fn Easel.fill_polygon(self, corners: [Point]) {
  @pen.begin_path()
  @trace(corners)
  @pen.fill()
}

pub fn Easel.fill_disc(self, center: Point, radius: F64) {
  @pen.begin_path()
  @pen.arc(center.x, center.y, radius, 0, tau)
  @pen.fill()
}

pub fn Easel.label(self, text: Str, center: Point, color: Str) {
  @pen.font = "600 17px ui-rounded, system-ui, sans-serif"
  @pen.text_align = :center
  @pen.text_baseline = :middle
  @pen.line_width = 4
  @pen.stroke_style = "rgb(7 26 54 / 0.55)"
  @pen.stroke_text(text, center.x, center.y)
  @pen.fill_style = color
  @pen.fill_text(text, center.x, center.y)
}

// Colors from `top` down to `bottom`, each at its share of the way.
pub fn Easel.gradient(self, top: F64, bottom: F64, stops: [(F64, Str)]) -> CanvasGradient {
  gradient = @pen.create_linear_gradient(0, top, 0, bottom)
  for (share, color) in stops { gradient.add_color_stop(share, color) }
  gradient
}

// A soft light that fades out at `radius`. `rgb` is as in "255 200 120".
pub fn Easel.glow(self, center: Point, radius: F64, rgb: Str, strength: F64) {
  light = @pen.create_radial_gradient(center.x, center.y, 0, center.x, center.y, radius)
  light.add_color_stop(0, "rgb({rgb} / {strength.to_fixed(3)})")
  light.add_color_stop(0.4, "rgb({rgb} / {(strength * 0.4).to_fixed(3)})")
  light.add_color_stop(1, "rgb({rgb} / 0)")
  @pen.fill_style = light
  @fill_disc(center, radius)
}

// Runs `paint` with the pen kept out of the water.
pub fn Easel.in_air(self, paint: fn()) { @between(0.0, @horizon(), paint) }

pub fn Easel.in_water(self, paint: fn()) { @between(@horizon(), @screen.y, paint) }

fn Easel.between(self, top: F64, bottom: F64, paint: fn()) {
  @layer(() => {
    @pen.begin_path()
    @pen.rect(0, top, @screen.x, max(bottom - top, 0.0))
    @pen.clip()
    paint()
  })
}

// A number from 0 to 1 that looks random, but is the same for the same arguments in every frame.
pub fn scatter(a: Int, b: Int) -> F64 {
  mixed = (F64(a) * 127.1 + F64(b) * 311.7 + 0.5).sin() * 43758.5453
  mixed - mixed.floor()
}
