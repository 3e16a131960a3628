// The camera, which glides after whatever there is to see.
import ./rules/berg { Berg }
import ./rules/camera { Camera }
import ./rules/plane { Bounds, Point, point }
import ./session

pub var screen = point(1.0, 1.0)
pub var camera = Camera.for_drawing(point(1.0, 1.0))

pub fn resize(size: Point) {
  if size == @screen { return }
  @screen = size
  @camera = goal()
}

pub fn glide(seconds: F64) { @camera.glide_toward(goal(), seconds) }

fn goal() -> Camera {
  match session.scene.phase {
    :drawing => for_drawing()
    :searching(replay) =>
      with_margin(Bounds.around(replay.on_show().outline + replay.search.kept.outline))
    :afloat(berg) => with_margin(room_for(berg))
    :melted => Camera { ..@camera, origin: point(@camera.origin.x, @screen.y * 0.4) }
  }
}

// The camera keeps still for drawing, unless the window has shrunk round what's already there.
fn for_drawing() -> Camera {
  usual = Camera.for_drawing(@screen)
  drawn = Bounds.around_all(session.scene.sketch.lines)
  if usual.shows(drawn, @screen) { usual } else { with_margin(drawn) }
}

// The camera follows a berg that drifts, and backs away from one that rolls. It never closes in, so
// a berg that melts is seen to shrink.
fn room_for(berg: Berg) -> Bounds {
  now = berg.floe.bounds()
  drift = point(now.middle().x - berg.berth.middle().x, 0.0)
  now.joined(Bounds { low: berg.berth.low + drift, high: berg.berth.high + drift })
}

fn with_margin(subject: Bounds) -> Camera {
  Camera.framing(subject.grown(subject.size().length() * 0.035), @screen)
}
