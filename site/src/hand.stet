// What the pointer is doing to the picture.
import ./rules/line { Line }
import ./rules/plane { Point, point }
import ./session
import ./viewpoint

pub type Gesture = idle | drawing(Line)

pub var gesture = Gesture.idle

// The pointer that began the gesture. Other fingers are ignored until it lifts.
var owner = 0

// Where the pointer is on the canvas, in pixels.
var pixel = point(0.0, 0.0)

pub live spot = viewpoint.camera.to_world(@pixel)

pub fn press(event: PointerEvent) {
  if event.button != 0 or @gesture is not :idle or session.phase is not :drawing { return }
  @owner = event.id
  point_at(point(event.x, event.y))
  @gesture = :drawing([@spot])
}

pub fn move(event: PointerEvent) {
  if @gesture is :idle or event.id == @owner { point_at(point(event.x, event.y)) }
}

pub fn lift(event: PointerEvent) {
  if event.id != @owner { return }
  if @gesture is :drawing(stroke) { session.add_stroke(stroke) }
  @gesture = :idle
}

pub fn interrupt(event: PointerEvent) {
  if event.id == @owner { let_go() }
}

// Ends the gesture without finishing it, so a stroke that's half drawn is dropped.
pub fn let_go() { @gesture = :idle }

fn point_at(target: Point) {
  @pixel = target.max(point(0.0, 0.0)).min(viewpoint.screen)
  if edit @gesture is :drawing(stroke) { stroke.push(@spot) }
}
