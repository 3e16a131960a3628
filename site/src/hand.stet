// What the pointer, or the keyboard in its place, is doing to the picture.
import ./rules/bite { Disc }
import ./rules/eraser { Swipe, rubbed_out }
import ./rules/floe { Grip }
import ./rules/line { Line }
import ./rules/plane { Point, distance, point }
import ./rules/sliding { shift_within_sheet, shifted }
import ./rules/tool { Tool }
import ./session
import ./viewpoint

// A push that misses the ice by this many pixels still counts.
const push_reach = 16.0

// This is in pixels too.
const eraser_radius = 20.0

// The keyboard acts as one more pointer, with an id that no real one has.
const keyboard = -100
const pixels_per_key = 16.0
const pixels_with_shift = 2.0

// `moving` has the pixel where the drag began, and how far the drawing has gone since. `rubbing`
// has the lines that are left, and `holding` the spot of the ice that's held.
pub type Gesture =
  | idle
  | drawing(Line)
  | moving(start: Point, shift: Point)
  | rubbing(List<Line>)
  | holding(Point)
  | melting(has_bitten: Bool)

// The last choice of each kind is remembered, and `tool` is the one that's in use.
var drawing_tool = Tool.pen
var berg_tool = Tool.push
pub live tool = if session.scene.phase is :drawing { @drawing_tool } else { @berg_tool }

pub var gesture = Gesture.idle

// The pointer that began the gesture. Other fingers are ignored until it lifts.
var owner = 0

// Where the pointer is on the canvas, in pixels.
var pixel = point(0.0, 0.0)
pub var is_over_canvas = false
pub var is_on_keys = false

pub live spot = viewpoint.camera.to_world(@pixel)

pub live grip: Grip? = if @gesture is :holding(held) {
  Grip { spot: held, target: @spot }
} else {
  none
}

// The brush is the same size on the screen for any berg, and smaller on a phone.
pub live brush = Disc {
  center: @spot,
  radius: (viewpoint.screen.x / 20.0).clamp(18.0, 34.0) / viewpoint.camera.zoom,
}

pub live eraser = Disc { center: @spot, radius: eraser_radius / viewpoint.camera.zoom }

pub fn choose(choice: Tool) {
  if choice.is_for_drawing { @drawing_tool = choice } else { @berg_tool = choice }
}

pub fn press(event: PointerEvent) {
  if event.button == 0 { begin(event.id, point(event.x, event.y)) }
}

pub fn move(event: PointerEvent) { point_at(event.id, point(event.x, event.y)) }

pub fn lift(event: PointerEvent) { finish(event.id) }

// The browser takes a touch back if it was a palm, say, so what it did to the drawing is dropped.
// Ice that it melted stays melted.
pub fn interrupt(event: PointerEvent) {
  if event.id != @owner { return }
  session.end_sweep()
  @gesture = :idle
}

pub fn leave(event: PointerEvent) {
  if not is_busy_with_other(event.id) { @is_over_canvas = false }
}

pub fn press_key(event: KeyEvent) {
  if event.ctrl or event.alt or event.meta { return }
  from = if @is_over_canvas { @pixel } else { viewpoint.screen / 2.0 }
  step = if event.shift { pixels_with_shift } else { pixels_per_key }
  match event.key {
    "ArrowLeft" => point_at(keyboard, from - point(step, 0.0))
    "ArrowRight" => point_at(keyboard, from + point(step, 0.0))
    "ArrowUp" => point_at(keyboard, from - point(0.0, step))
    "ArrowDown" => point_at(keyboard, from + point(0.0, step))
    " " => if not event.repeat { begin(keyboard, from) }
    else => return
  }

  event.prevent_default()
}

pub fn lift_key(event: KeyEvent) {
  if event.key == " " { finish(keyboard) }
}

// A key that's let go while something else has the focus is never reported.
pub fn lose_keys() {
  finish(keyboard)
  @is_on_keys = false
}

// A stroke, a drag or a sweep that's half done is kept, as far as it has got.
pub fn end_gesture() {
  match @gesture {
    :drawing(stroke) => session.add_stroke(stroke)
    :moving(_, shift) if shift != point(0.0, 0.0) => {
      session.change_lines(shifted(session.scene.sketch.lines, shift))
    }
    :rubbing(lines) => session.change_lines(lines)
    :idle | :moving(_, _) | :holding(_) | :melting(_) => {}
  }

  session.end_sweep()
  @gesture = :idle
}

fn begin(pointer: Int, target: Point) {
  if is_busy_with_other(pointer) { return }
  end_gesture()
  @owner = pointer
  point_at(pointer, target)
  @gesture = match @tool {
    :pen => :drawing([@spot])
    :move => :moving(@pixel, point(0.0, 0.0))
    :eraser => :rubbing(rubbed_out(session.scene.sketch.lines, swipe_from(@pixel)))
    :push => :holding(session.push(@spot, push_reach / viewpoint.camera.zoom) else return)
    :melt => :melting(false)
  }

  keep_melting()
}

fn finish(pointer: Int) {
  if pointer == @owner { end_gesture() }
}

fn is_busy_with_other(pointer: Int) -> Bool { @gesture is not :idle and pointer != @owner }

// The berg moves too, so a brush that's held still has to bite again in every frame.
pub fn keep_melting() {
  if @gesture is :melting(has_bitten) and session.melt(@brush, not has_bitten) {
    @gesture = :melting(true)
  }
}

fn point_at(pointer: Int, target: Point) {
  if is_busy_with_other(pointer) { return }

  // A drag or the eraser follows a mouse or a finger off the canvas. The rest stop at its edge.
  may_leave = @gesture is :moving(_, _) | :rubbing(_) and pointer != keyboard
  (from, to) =
    (@pixel, if may_leave { target } else { target.max(point(0.0, 0.0)).min(viewpoint.screen) })
  if @gesture is :melting(_) { sweep_brush(from, to) }
  @pixel = to
  @is_over_canvas = true
  @is_on_keys = pointer == keyboard
  if edit @gesture is :drawing(stroke) { stroke.push(@spot) }
  if @gesture is :rubbing(lines) { @gesture = :rubbing(rubbed_out(lines, swipe_from(from))) }
  if edit @gesture is :moving(start, shift) {
    shift = shift_within_sheet(session.scene.sketch.lines, (to - start) / viewpoint.camera.zoom)
  }
}

fn swipe_from(start: Point) -> Swipe {
  Swipe { from: viewpoint.camera.to_world(start), to: @spot, radius: @eraser.radius }
}

// A quick sweep comes as a few long moves, and has to melt the ice between them too.
fn sweep_brush(from: Point, to: Point) {
  stride = @brush.radius * viewpoint.camera.zoom / 2.0
  steps = (distance(from, to) / stride).ceil().to_int_clamped(1, 1000)
  for i in 1..=steps {
    @pixel = from.mix(to, F64(i) / F64(steps))
    keep_melting()
  }
}
