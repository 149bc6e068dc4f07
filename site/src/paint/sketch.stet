// Paints a drawing while it's being made.
import browser
import math { tau }
import ../rules/drawing { Spot, Stroke }
import ../rules/gesture { eraser_radius }

pub fn paint_lines(pen: CanvasRenderingContext2D, strokes: [Stroke], opacity: F64) {
  pen.global_composite_operation = :source_over
  pen.global_alpha = opacity
  pen.line_width = 3.4
  for stroke in strokes {
    pen.stroke_style = stroke.ink.color
    pen.begin_path()

    // A browser draws nothing for a line of no length, so a lone dot is given a little.
    pen.move_to(F64(stroke.spots[0].x) + 0.1, stroke.spots[0].y)
    for spot in stroke.spots { pen.line_to(spot.x, spot.y) }
    pen.stroke()
  }
}

pub fn paint_eraser(pen: CanvasRenderingContext2D, spot: Spot) {
  pen.global_alpha = 0.8
  pen.stroke_style = "white"
  pen.line_width = 1.5
  pen.begin_path()
  pen.arc(spot.x, spot.y, eraser_radius, 0, tau)
  pen.stroke()
}

// It's the same size in pixels whatever the camera's `scale`, and is open in the middle.
pub fn paint_crosshair(pen: CanvasRenderingContext2D, spot: Spot, scale: F64) {
  pen.translate(spot.x, spot.y)
  pen.scale(1.0 / scale, 1.0 / scale)
  pen.global_alpha = 1
  pen.stroke_style = "white"
  pen.line_width = 2
  pen.begin_path()
  for (x, y) in [(1, 0), (-1, 0), (0, 1), (0, -1)] {
    pen.move_to(5 * x, 5 * y)
    pen.line_to(14 * x, 14 * y)
  }

  pen.stroke()
}
