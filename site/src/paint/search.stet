// What shows until a berg is launched: the undersides that are tried, or the drawing going down.
import browser
import ../rules/buoyancy { as_drawn }
import ../rules/descent { Descent }
import ../rules/fitting { Attempt }
import ../rules/floe { Floe }
import ../rules/line { Line }
import ../rules/plane { point }
import ../rules/replay { Replay }
import ../rules/sketch { Sketch }
import ../rules/verdict { Verdict }
import ./drawing { paint_sliding, paint_sunk }
import ./easel { Easel }
import ./ice { paint_ice }

table complaint(verdict: Verdict) -> Str {
  :wrong_weight => "is the wrong size"
  :lopsided     => "would lean"
  :tips_over    => "would tip over"
  :floats       => "floats"
}

pub fn paint_search(easel: Easel, replay: Replay, sketch: Sketch) {
  rejected = replay.search.rejected
  var depths_shown = 0.0
  match replay.showing() {
    :rejecting(index, progress) => {
      paint_ghosts(easel, rejected[..index], 1.0)
      paint_candidate(easel, rejected[index], index + 1, progress)
    }
    :revealing(progress) => {
      paint_ghosts(easel, rejected, 1.0 - progress)
      depths_shown = progress
    }
    :done => depths_shown = 1.0
  }

  paint_kept(easel, replay.search.kept, sketch, depths_shown)
}

pub fn paint_descent(easel: Easel, descent: Descent, sketch: Sketch) {
  match descent.showing() {
    :going_down(depth) => paint_sliding(easel, descent.from.value, point(0.0, depth))
    :revealing(progress) => paint_kept(easel, descent.kept.value, sketch, progress)
    :done => paint_kept(easel, descent.kept.value, sketch, 1.0)
  }
}

// As the underside fades in, what's sunk of the drawing fades out.
fn paint_kept(easel: Easel, kept: Attempt, sketch: Sketch, depths_shown: F64) {
  if sketch.is_partly_sunk() {
    paint_sunk(easel, sketch.lines, strength: 1.0 - depths_shown)
  }

  paint_ice(easel, Floe([kept.outline], as_drawn), sketch.lines, depths_shown: depths_shown)
}

fn underside_of(attempt: Attempt) -> Line {
  attempt.outline[attempt.tip.points.size - 1..].list() + [attempt.outline[0]]
}

fn paint_ghosts(easel: Easel, attempts: [Attempt], strength: F64) {
  easel.in_world(() => {
    easel.pen.global_alpha = strength
    easel.stroke_lines(
      attempts.map(underside_of),
      "rgb(170 230 255 / 0.16)",
      1.2 / easel.camera.zoom,
    )
  })
}

fn paint_candidate(easel: Easel, attempt: Attempt, number: Int, progress: F64) {
  pixel = 1.0 / easel.camera.zoom
  easel.in_world(() => {
    easel.pen.fill_style = "rgb(130 220 250 / {(0.24 - 0.14 * progress).to_fixed(3)})"
    easel.fill_polygon(underside_of(attempt))
    easel.pen.set_line_dash([7.0 * pixel, 7.0 * pixel])
    easel.stroke_lines([underside_of(attempt)], "rgb(215 245 255 / 0.9)", 2.0 * pixel)
  })

  middle = easel.camera.to_screen(Floe([attempt.outline], as_drawn).position)
  easel.label(
    "Shape {number} {complaint(attempt.verdict)}",
    point(middle.x, easel.horizon() + 100.0),
    "#ffe2c4",
  )
}
