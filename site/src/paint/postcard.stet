// A still picture of a berg, for the album and for downloading.
import browser
import ../rules/berg { Berg }
import ../rules/camera { Camera }
import ../rules/plane { Bounds, point }
import ./afloat { paint_berg }
import ./easel { Easel }
import ./scenery { paint_foreground, paint_scenery }

// A postcard is laid out at this size, and scaled to fill a canvas of the same proportions.
const layout = point(800.0, 600.0)

pub fn paint_postcard(canvas: HTMLCanvasElement, berg: Berg) {
  pen = canvas.get_context("2d") else return
  scale = F64(canvas.width) / layout.x
  pen.set_transform(scale, 0, 0, scale, 0, 0)
  pen.line_cap = :round
  pen.line_join = :round

  room = Bounds { low: point(60.0, 100.0), high: layout - 50.0 }
  easel = Easel { pen, camera: Camera.fitting(berg.floe.bounds(), room), screen: layout, time: 0.0 }
  paint_scenery(easel)
  paint_berg(easel, berg)
  paint_foreground(easel)
}
