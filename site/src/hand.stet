// What the pointer is doing to the picture.
import ./rules/floe { Grip }
import ./rules/line { Line }
import ./rules/plane { Point, point }
import ./session
import ./viewpoint

// A push that misses the ice by this many pixels still counts.
const fingertip = 16.0

// `holding` has the spot of the ice that's held.
pub type Gesture = idle | drawing(Line) | holding(Point)

pub var gesture = Gesture.idle

// The pointer that began the gesture. Other fingers are ignored until it lifts.
var owner = 0

// Where the pointer is on the canvas, in pixels.
var pixel = point(0.0, 0.0)

pub live spot = viewpoint.camera.to_world(@pixel)

pub live grip: Grip? = if @gesture is :holding(held) {
  Grip { spot: held, target: @spot }
} else {
  none
}

pub fn press(event: PointerEvent) {
  if event.button != 0 or @gesture is not :idle { return }
  @owner = event.id
  point_at(point(event.x, event.y))
  begin()
}

pub fn move(event: PointerEvent) {
  if @gesture is :idle or event.id == @owner { point_at(point(event.x, event.y)) }
}

pub fn lift(event: PointerEvent) {
  if event.id != @owner { return }
  if @gesture is :drawing(stroke) { session.add_stroke(stroke) }
  @gesture = :idle
}

pub fn interrupt(event: PointerEvent) {
  if event.id == @owner { let_go() }
}

// Ends the gesture without finishing it, so a stroke that's half drawn is dropped.
pub fn let_go() { @gesture = :idle }

fn begin() {
  if session.phase is :drawing {
    @gesture = :drawing([@spot])
  } else if session.push(@spot, fingertip / viewpoint.camera.zoom) is some(held) {
    @gesture = :holding(held)
  }
}

fn point_at(target: Point) {
  @pixel = target.max(point(0.0, 0.0)).min(viewpoint.screen)
  if edit @gesture is :drawing(stroke) { stroke.push(@spot) }
}
