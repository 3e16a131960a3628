// The camera, which glides after whatever there is to see.
import ./rules/berg { Berg }
import ./rules/camera { Camera }
import ./rules/descent { Descent }
import ./rules/plane { Bounds, Point, point }
import ./rules/replay { Replay }
import ./session

pub var screen = point(1.0, 1.0)
pub var camera = Camera.for_drawing(point(1.0, 1.0))

// On a phone the drawing tools take a row of their own, and the camera mustn't jump when that goes.
pub fn resize(size: Point) {
  if size == @screen { return }
  is_new_width = size.x != @screen.x
  @screen = size
  if is_new_width { @camera = goal() }
}

pub fn glide(seconds: F64) { @camera.glide_toward(goal(), seconds) }

// A long berg that's being stood up swings round faster than the camera glides.
pub fn keep_berg_in_view() {
  :afloat(berg) = session.scene.phase else return
  @camera.hurry_toward(goal(), berg.floe.bounds(), @screen)
}

fn goal() -> Camera {
  match session.scene.phase {
    :drawing => Camera.for_sketch(session.scene.sketch.lines, @screen)
    :searching(replay) => Camera.around(room_for_search(replay), @screen)
    :lowering(descent) => Camera.around(room_for_descent(descent), @screen)
    :afloat(berg) => Camera.around(room_for(berg), @screen)
    :melted => Camera { ..@camera, origin: point(@camera.origin.x, @screen.y * 0.4) }
  }
}

fn room_for_search(replay: Replay) -> Bounds {
  Bounds.around(replay.on_show().outline + replay.search.kept.outline)
}

// A drawing that's being lowered is seen from where it starts.
fn room_for_descent(descent: Descent) -> Bounds {
  room = Bounds.around(descent.kept.outline)
  if descent.showing() is not :going_down(_) { return room }
  Bounds { ..room, low: room.low - point(0.0, descent.depth) }
}

// The camera follows a berg that drifts, and backs away from one that rolls. It never closes in, so
// a berg that melts is seen to shrink.
fn room_for(berg: Berg) -> Bounds {
  now = berg.floe.bounds()
  drift = point(now.middle().x - berg.berth.middle().x, 0.0)
  now.joined(Bounds { low: berg.berth.low + drift, high: berg.berth.high + drift })
}
