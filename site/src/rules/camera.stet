// Which part of the world the canvas shows.
import ./line { Line }
import ./plane { Bounds, Point, point }
import ./sheet { edge_of_sheet }
import ./stroke { fingertip }

// The pixels that are left clear for the heading, at the top of the canvas. It's enough for the
// usual heading. In a low window that's smaller, and the camera leaves less than this.
const room_for_heading = 104.0

// These are in pixels too, and follow style.css. In its wide layout the gauges and the saved stages
// cover the canvas's sides, and otherwise the gauges cover its bottom.
const wide_screen = 780.0
const side_width = 190.0
const gauges_height = 48.0

const closest_zoom = 3.0

// Any further out than this, a fingertip would be too few pixels for a real finger to land within.
const zoom_for_fingers = 0.464

// `origin` is the pixel where the world's origin is, and `zoom` is pixels for each of its units.
pub data Camera { origin: Point, zoom: F64 }

pub fn Camera.to_screen(self, spot: Point) -> Point { @origin + spot * @zoom }
pub fn Camera.to_world(self, pixel: Point) -> Point { (pixel - @origin) / @zoom }

// Mostly sky, with just enough sea to show that there's a secret in it. It never shows sky that's
// off the sheet, where the pen can't go.
pub fn Camera.for_drawing(screen: Point) -> Camera {
  // On any canvas, a fingertip takes in 10 pixels, and the 0.4 that smoothing may add to a gap.
  claim if 1.0 <= screen.x <= 1e6 and 1.0 <= screen.y <= 1e6 {
    result.zoom * (fingertip - 0.4) >= 10.0
  }

  horizon = screen.y * 0.75
  zoom = min(screen.x / 560.0, (horizon - room_for_heading) / 400.0)
  least_zoom = max(zoom_for_fingers, max(screen.x / 2.0, horizon) / edge_of_sheet)
  Camera { origin: point(screen.x / 2.0, horizon), zoom: max(zoom, least_zoom) }
}

// The camera keeps still for drawing, unless what's there has been moved out of sight, or the
// window has shrunk round it.
pub fn Camera.for_sketch(lines: [Line], screen: Point) -> Camera {
  usual = Camera.for_drawing(screen)
  drawn = Bounds.around_all(lines)
  if usual.shows(drawn, screen) { return usual }

  // For what's sunk it looks further down, at the same scale while there's sky to spare.
  horizon = screen.y * 0.95 - drawn.high.y * usual.zoom
  deeper = Camera { ..usual, origin: point(usual.origin.x, horizon) }
  if screen.y / 4.0 <= horizon < usual.origin.y and deeper.shows(drawn, screen) { return deeper }

  // The lines may all be in the sky or all be sunk, and some of both sea and sky has to show.
  (top, bottom) = (min(drawn.low.y, -drawn.high.y / 5.0), max(drawn.high.y, -drawn.low.y / 5.0))
  Camera.around(Bounds { low: point(drawn.low.x, top), high: point(drawn.high.x, bottom) }, screen)
}

// Frames the subject with a margin.
pub fn Camera.around(subject: Bounds, screen: Point) -> Camera {
  Camera.framing(subject.grown(subject.size().length() * 0.035), screen)
}

// Fits the subject into the part of the canvas that nothing covers.
pub fn Camera.framing(subject: Bounds, screen: Point) -> Camera {
  top = min(room_for_heading, screen.y / 4.0)
  (sides, bottom) = if screen.x >= max(wide_screen, screen.y) {
    (side_width, 0.0)
  } else {
    (0.0, min(gauges_height, screen.y / 6.0))
  }

  Camera.fitting(subject, Bounds { low: point(sides, top), high: screen - point(sides, bottom) })
}

// `room` is in pixels.
pub fn Camera.fitting(subject: Bounds, room: Bounds) -> Camera {
  fit = room.size().over(subject.size())
  zoom = min(min(fit.x, fit.y), closest_zoom)
  Camera { origin: room.middle() - subject.middle() * zoom, zoom }
}

pub fn Camera.shows(self, subject: Bounds, screen: Point) -> Bool {
  (low, high) = (@to_screen(subject.low), @to_screen(subject.high))
  low.x >= -1.0 and low.y >= -1.0 and high.x <= screen.x + 1.0 and high.y <= screen.y + 1.0
}

pub fn Camera.glide_toward(edit self, goal: Camera, seconds: F64) {
  share = 1.0 - (-3.5 * seconds).exp()
  @origin = @origin.mix(goal.origin, share)
  @zoom += (goal.zoom - @zoom) * share
}

// Skips ahead in its glide until the subject shows, with about half of the margin that `around`
// gives it.
pub fn Camera.hurry_toward(edit self, goal: Camera, subject: Bounds, screen: Point) {
  with_margin = subject.grown(subject.size().length() * 0.02)
  for _ in 0..1000 {
    if @shows(with_margin, screen) { return }
    @glide_toward(goal, 0.002)
  }
}
