// The camera, which glides after whatever there is to see.
import ./rules/camera { Camera }
import ./rules/plane { Bounds, Point, point }
import ./session

pub var screen = point(1.0, 1.0)
pub var camera = Camera.for_drawing(point(1.0, 1.0))

pub fn resize(size: Point) {
  if size == @screen { return }
  @screen = size
  @camera = goal()
}

pub fn glide(seconds: F64) { @camera.glide_toward(goal(), seconds) }

// The camera keeps still for drawing, unless the window has shrunk round what's already there.
fn goal() -> Camera {
  usual = Camera.for_drawing(@screen)
  drawn = Bounds.around(session.sketch.lines.flat_map(line => line))
  if usual.shows(drawn, @screen) { usual } else { Camera.framing(drawn.grown(80.0), @screen) }
}
