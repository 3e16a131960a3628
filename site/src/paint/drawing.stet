// The tip while it's being drawn.
import browser
import ../rules/bite { Disc }
import ../rules/buoyancy { as_drawn }
import ../rules/floe { Floe }
import ../rules/line { Line }
import ../rules/plane { Point, point }
import ../rules/samples { Sample }
import ../rules/sketch { Sketch }
import ../rules/skyline { pen_radius }
import ../rules/sliding { shifted }
import ./easel { Easel }
import ./ice { paint_grooves, paint_ice }

pub fn paint_sketch(easel: Easel, sketch: Sketch) {
  if sketch.is_partly_sunk() { paint_sunk(easel, sketch.lines) }
  tip = sketch.tip else return
  paint_ice(easel, Floe([tip.points], as_drawn), sketch.lines, depths_shown: 0.0)
}

// The ice isn't worked out again on the way, so what's lifted out of the sea is only ink.
pub fn paint_sliding(easel: Easel, sketch: Sketch, shift: Point) {
  lines = shifted(sketch.lines, shift)
  paint_sunk(easel, lines)
  if sketch.is_partly_sunk() { easel.in_air(() => paint_wet_ink(easel, lines)) }
  tip = sketch.tip else return
  paint_ice(easel, Floe(shifted([tip.points], shift), as_drawn), lines, depths_shown: 0.0)
}

// The old ice fades until the eraser is lifted, so that the lines that are `left` stand out.
pub fn paint_rubbing(easel: Easel, sketch: Sketch, left: [Line]) {
  paint_sunk(easel, left)
  if sketch.tip is some(tip) {
    easel.layer(() => {
      easel.pen.global_alpha = 0.35
      paint_ice(easel, Floe([tip.points], as_drawn), sketch.lines, depths_shown: 0.0)
    })
  }

  easel.in_air(() => paint_wet_ink(easel, left))
}

// It has a dark ring and a light one, to show on both ice and sky.
pub fn paint_eraser(easel: Easel, eraser: Disc) {
  (center, radius) = (easel.camera.to_screen(eraser.center), eraser.radius * easel.camera.zoom)
  easel.stroke_circle(center, radius, "#071a36")
  easel.stroke_circle(center, radius - 1.5, "#ffd9a0")
}

pub fn paint_sunk(easel: Easel, lines: [Line], strength: F64 = 1.0) {
  width = max(pen_radius * 1.5, 2.0 / easel.camera.zoom)
  easel.in_water(() => easel.in_world(() => {
    easel.pen.global_alpha = strength
    easel.stroke_lines(lines, "rgb(220 240 255 / 0.3)", width)
  }))
}

pub fn paint_wet_ink(easel: Easel, lines: [Line]) {
  easel.in_world(() => {
    easel.stroke_lines(lines, "rgb(170 230 255 / 0.3)", pen_radius * 4.5)
    easel.stroke_lines(lines, "#ffffff", pen_radius * 2.0)
    paint_grooves(easel, lines)
  })
}

// On an empty page, a spark runs round a dotted rabbit to show what to do.
pub fn paint_invitation(easel: Easel) {
  strokes = Sample.rabbit.strokes()
  outline = strokes[0]
  drawn = ((easel.time / 5.0).floor_mod(1.2) * F64(outline.size)).to_int_clamped(1, outline.size)
  easel.in_world(() => {
    easel.stroke_lines([outline[..drawn].list()], "rgb(255 255 255 / 0.3)", pen_radius * 2.0)
    easel.glow(outline[drawn - 1], 30.0, "255 255 255", 0.9)
    easel.pen.set_line_dash([0.1, 10.0])
    easel.stroke_lines(strokes, "rgb(255 255 255 / 0.75)", 3.5)
  })
}

// Stands in for the underside until there is one.
pub fn paint_question(easel: Easel) {
  depth = easel.screen.y - easel.horizon()
  easel.pen.font = "italic {(depth * 0.55).to_fixed(0)}px Georgia, serif"
  easel.pen.text_align = :center
  easel.pen.text_baseline = :middle
  easel.pen.fill_style = "rgb(170 230 255 / 0.2)"
  easel.pen.fill_text(
    "?",
    easel.camera.origin.x,
    easel.horizon() + depth * 0.5 + 4.0 * easel.time.sin(),
  )
}

// Shows where the arrow keys have moved the pointer to.
pub fn paint_cursor(easel: Easel, place: Point) {
  center = easel.camera.to_screen(place)
  (across, down) = (point(11.0, 0.0), point(0.0, 11.0))
  cross: List<Line> = [[center - across, center + across], [center - down, center + down]]
  easel.stroke_lines(cross, "#071a36", 5.0)
  easel.stroke_lines(cross, "#ffd9a0", 2.5)
}
