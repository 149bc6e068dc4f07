// A figure is a ready-made set of curves, such as a word or a cake, that can be put anywhere.
import ../rules/camera { Frame }
import ../rules/drawing { Ink, Spot, Stroke }
import ../rules/smoothing { simplify }
import ../rules/vector { Vector }

const quadratic_steps = 10
const arc_step_degrees = 6.0

pub data Curve { ink: Ink, points: List<Vector> }
pub data Figure { curves: List<Curve> = [] }

// Reads curves that are separated by ";". Each is a list of steps that are separated by ",", and a
// step is one of these:
// - "x y" goes straight to a point.
// - "cx cy x y" bends toward a control point on its way.
// - "x y rx ry from to" follows an ellipse round a point, from one angle to another in degrees.
pub fn Figure.traced(ink: Ink, path: Str) -> Figure {
  Figure { curves: path.split(';').list().map(steps => Curve { ink, points: follow(steps) }) }
}

fn follow(steps: Str) -> List<Vector> {
  var points = List<Vector>()
  for step in steps.split(',') {
    match step.words().list().map(word => word.to_float() else panic("bad number in {step}")) {
      [x, y] => points.push(Vector { x, y })
      [control_x, control_y, x, y] => {
        points.append(
          bend(points[points.size - 1], Vector { x: control_x, y: control_y }, Vector { x, y })
        )
      }
      [x, y, across, up, from, to] => {
        points.append(arc(Vector { x, y }, Vector { x: across, y: up }, from, to))
      }
      else => panic("bad step {step}")
    }
  }

  points
}

fn bend(start: Vector, control: Vector, end: Vector) -> List<Vector> {
  List.filled_by(quadratic_steps, i => {
    share = F64(i + 1) / F64(quadratic_steps)
    start.toward(control, share).toward(control.toward(end, share), share)
  })
}

fn arc(middle: Vector, radii: Vector, from: F64, to: F64) -> List<Vector> {
  steps = ((to - from).abs() / arc_step_degrees).ceil().to_int_clamped(1, 360)
  List.filled_by(
    steps + 1,
    i => middle + on_ellipse(radii, from + (to - from) * F64(i) / F64(steps)),
  )
}

pub fn on_ellipse(radii: Vector, degrees: F64) -> Vector {
  Vector { x: radii.x * degrees.to_radians().cos(), y: radii.y * degrees.to_radians().sin() }
}

pub fn Figure.joined(parts: [Figure]) -> Figure {
  Figure { curves: parts.flat_map(part => part.curves) }
}

// Scales the figure about the origin, and then moves it.
pub fn Figure.transformed(self, scale: F64 = 1.0, x: F64 = 0.0, y: F64 = 0.0) -> Figure {
  Figure {
    curves: @curves.map(curve => {
      Curve { ink: curve.ink, points: curve.points.map(point => point * scale + Vector { x, y }) }
    }),
  }
}

// The bottom left and the top right corners of the box round the figure.
pub fn Figure.corners(self) -> (Vector, Vector) {
  points = @curves.flat_map(curve => curve.points)
  var low = points.first() else Vector {}
  var high = low
  for point in points {
    low = Vector { x: min(low.x, point.x), y: min(low.y, point.y) }
    high = Vector { x: max(high.x, point.x), y: max(high.y, point.y) }
  }

  (low, high)
}

// Centers the figure on a point. It's moved, and shrunk if need be, to fit inside the frame.
pub fn Figure.placed(self, at: Vector, frame: Frame) -> List<Stroke> {
  (low, high) = @corners()
  room = Vector { x: 2.0 * frame.half_width, y: frame.top - frame.bottom }
  scale = 1.0 / max(1.0, max((high.x - low.x) / room.x, (high.y - low.y) / room.y))
  half = (high - low) * (scale / 2.0)
  middle = Vector {
    x: min(max(at.x, half.x - frame.half_width), frame.half_width - half.x),
    y: min(max(at.y, frame.bottom + half.y), frame.top - half.y),
  }

  shift = middle - low.toward(high, 0.5) * scale
  @transformed(scale: scale, x: shift.x, y: shift.y).strokes()
}

pub fn Figure.strokes(self) -> List<Stroke> {
  @curves.map(curve => {
    Stroke { ink: curve.ink, spots: simplify(curve.points.map(point => Spot.nearest(point)), 0.6) }
  })
}
