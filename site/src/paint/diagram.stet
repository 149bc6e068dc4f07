// Paints the firing plan: each rocket's climb, its bursting point, and the path of every spark.
import browser
import math { tau }
import ../rules/flight { Flight }
import ../rules/rocket { Rocket }
import ../rules/volley { Volley }

const path_steps = 8
const most_numbered = 60

// `scale` is the camera's, in pixels for each unit.
pub fn paint(pen: CanvasRenderingContext2D, volley: Volley, picked: Int?, scale: F64) {
  // In a small sky, dots and numbers are enlarged so that they can still be made out.
  size = max(1.0, 0.5 / scale)
  for i, rocket in volley.rockets {
    strength = if picked is none { 0.5 } else if picked == i + 1 { 1.0 } else { 0.12 }
    paint_paths(pen, rocket, strength, size)
  }

  // The numbers would hide a picture that has a great many rockets.
  for i, rocket in volley.rockets {
    if picked == i + 1 or (picked is none and volley.rockets.size <= most_numbered) {
      paint_number(pen, rocket, i + 1, size)
    }
  }
}

fn paint_paths(pen: CanvasRenderingContext2D, rocket: Rocket, strength: F64, size: F64) {
  pen.stroke_style = rocket.ink.color
  pen.fill_style = rocket.ink.color
  pen.line_width = 1
  pen.global_alpha = 0.55 * strength
  pen.begin_path()
  for spark in rocket.sparks { add_path(pen, spark.flight, 0.0) }
  pen.stroke()

  pen.line_width = 1.6
  pen.set_line_dash([3.0, 8.0])
  pen.begin_path()
  add_path(pen, rocket.ascent, rocket.cue.burst)
  pen.stroke()
  pen.set_line_dash(List<F64>())

  pen.global_alpha = min(2.0 * strength, 1.0)
  for spark in rocket.sparks {
    pen.begin_path()
    pen.arc(spark.target.spot.x, spark.target.spot.y, 2.2 * size, 0, tau)
    pen.fill()
  }
}

fn add_path(pen: CanvasRenderingContext2D, flight: Flight, arrival: F64) {
  pen.move_to(flight.origin.x, flight.origin.y)
  for step in 1..=path_steps {
    point = flight.position(flight.start + (arrival - flight.start) * F64(step) / F64(path_steps))
    pen.line_to(point.x, point.y)
  }
}

fn paint_number(pen: CanvasRenderingContext2D, rocket: Rocket, number: Int, size: F64) {
  pen.save()
  pen.translate(rocket.burst_spot.x, rocket.burst_spot.y)

  // The sky's y runs upward, which would turn the digits over.
  pen.scale(size, -size)
  pen.global_alpha = 1
  pen.fill_style = rocket.ink.color
  pen.begin_path()
  pen.arc(0, 0, 13, 0, tau)
  pen.fill()
  pen.fill_style = "#04050f"
  pen.font = "bold 15px system-ui, sans-serif"
  pen.text_align = :center
  pen.fill_text("{number}", 0, 5.4, max_width: 22)
  pen.restore()
}
