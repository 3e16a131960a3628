// The canvas, and the loop that keeps it moving.
import browser
import ./commands
import ./hand
import ./paint/afloat { paint_berg, paint_grip }
import ./paint/drawing {
  paint_cursor, paint_eraser, paint_invitation, paint_question, paint_rubbing, paint_sketch,
  paint_sliding, paint_wet_ink,
}
import ./paint/easel { Easel }
import ./paint/forces { paint_forces }
import ./paint/melting { paint_brush, paint_debris }
import ./paint/scenery { paint_foreground, paint_scenery }
import ./paint/search { paint_descent, paint_search }
import ./rules/berg { Berg }
import ./rules/plane { Point, point }
import ./session
import ./viewpoint

// A hidden tab gets no frames, so a long gap counts as a short one.
const longest_frame = 0.25

pub view Picture() {
  <canvas
    role="application"
    aria-label="The sea. Move with the arrow keys, and hold Space to use the tool."
    tabindex="0"
    class.pushing={session.scene.phase is :afloat(_) and hand.tool == :push}
    class.moving={hand.tool == :move}
    on.pointerdown={hand.press(event)}
    on.pointermove={hand.move(event)}
    on.pointerup={hand.lift(event)}
    on.pointercancel={hand.interrupt(event)}
    on.pointerleave={hand.leave(event)}
    on.keydown={hand.press_key(event)}
    on.keyup={hand.lift_key(event)}
    on.blur={hand.lose_keys()}
    on.mount={await animate(element)}
  ></canvas>
}

fn animate(canvas: HTMLCanvasElement) {
  pen = canvas.get_context("2d", alpha: false) else return
  var time = 0.0, last_frame = await Window.next_frame()
  loop {
    now = await Window.next_frame()
    seconds = min((now - last_frame) / 1000.0, longest_frame)
    last_frame = now
    if not Window.matches_media("(prefers-reduced-motion: reduce)") { time += seconds }

    is_turning = session.scene.is_turning()
    session.advance(seconds, hand.grip)
    hand.keep_melting()
    viewpoint.resize(fit_to_element(canvas, pen))
    if hand.gesture is :idle or is_turning { viewpoint.glide(seconds) }
    if is_turning { viewpoint.keep_berg_in_view() }
    paint(Easel { pen, camera: viewpoint.camera, screen: viewpoint.screen, time })
  }
}

// Gives the canvas a pixel for each of the screen's, and returns its size in CSS pixels.
fn fit_to_element(canvas: HTMLCanvasElement, pen: CanvasRenderingContext2D) -> Point {
  screen = point(F64(max(canvas.client_width, 1)), F64(max(canvas.client_height, 1)))
  sharpness = min(window.device_pixel_ratio, 2.0)
  width = (screen.x * sharpness).to_int_clamped(1, 8192)
  height = (screen.y * sharpness).to_int_clamped(1, 8192)
  if canvas.width != width or canvas.height != height {
    canvas.width = width
    canvas.height = height
  }

  pen.set_transform(F64(width) / screen.x, 0, 0, F64(height) / screen.y, 0, 0)
  pen.line_cap = :round
  pen.line_join = :round
  screen
}

fn paint(easel: Easel) {
  paint_scenery(easel)
  match session.scene.phase {
    :drawing => paint_drawing(easel)
    :searching(replay) => paint_search(easel, replay, session.scene.sketch.value)
    :lowering(descent) => paint_descent(easel, descent, session.scene.sketch.value)
    :afloat(berg) => paint_afloat(easel, berg)
    :melted => paint_debris(easel, session.debris, session.scene.sketch.lines)
  }

  paint_foreground(easel)
  if hand.is_on_keys { paint_cursor(easel, hand.spot) }
}

fn paint_drawing(easel: Easel) {
  sketch = session.scene.sketch.value
  if not sketch.is_partly_sunk() { paint_question(easel) }
  match hand.gesture {
    :moving(_, shift) => paint_sliding(easel, sketch, shift)
    :rubbing(lines) if lines != sketch.lines => paint_rubbing(easel, sketch, lines)
    :drawing(stroke) => {
      paint_sketch(easel, sketch)
      paint_wet_ink(easel, [stroke])
    }
    _ if sketch.lines.is_empty() => paint_invitation(easel)
    else => paint_sketch(easel, sketch)
  }

  if hand.tool == :eraser and hand.is_over_canvas { paint_eraser(easel, hand.eraser) }
}

fn paint_afloat(easel: Easel, berg: Berg) {
  paint_berg(easel, berg)
  paint_debris(easel, session.debris, berg.grooves.value)
  if commands.shows_forces { paint_forces(easel, berg.floe) }
  if hand.grip is some(grip) { paint_grip(easel, berg, grip) }
  if hand.tool == :melt and hand.is_over_canvas {
    paint_brush(easel, hand.brush, hand.gesture is :melting(_))
  }
}
