// What the pointer does between being pressed and being let go. The drawing itself isn't changed
// until then, so a gesture that's interrupted leaves no trace.
import ../art/figure { Figure }
import ./camera { Frame }
import ./drawing { Drawing, Ink, Spot, Stroke }
import ./smoothing { simplify }

const jitter = 1.5
pub const eraser_radius = 14.0

pub type Gesture =
  | inking(line: Stroke)
  | ruling(ink: Ink, from: Spot, to: Spot)
  | erasing(at: Spot, spared: List<Stroke>)
  | placing(figure: Figure, frame: Frame, at: Spot)

pub fn Gesture.pen(ink: Ink, spot: Spot) -> Gesture { :inking(Stroke { ink, spots: [spot] }) }

pub fn Gesture.eraser(drawing: Drawing, spot: Spot) -> Gesture {
  :erasing(spot, untouched(drawing.strokes, spot, spot))
}

pub fn Gesture.moved_to(self, spot: Spot) -> Gesture {
  match self {
    :inking(line) => :inking(Stroke { ink: line.ink, spots: line.spots + [spot] })
    :ruling(ink, from, _) => :ruling(ink, from, spot)
    :erasing(at, spared) => :erasing(spot, untouched(spared, at, spot))
    :placing(figure, frame, _) => :placing(figure, frame, spot)
  }
}

// The strokes that the drawing would have if the gesture ended now, and they all fitted.
pub fn Gesture.outcome(self, drawing: Drawing) -> List<Stroke> {
  match self {
    :inking(line) => drawing.strokes + [smoothed(line)]
    :ruling(ink, from, to) => drawing.strokes + [Stroke { ink, spots: [from, to] }]
    :erasing(_, spared) => spared
    :placing(figure, frame, at) => drawing.strokes + figure.placed(at.point(), frame)
  }
}

// A figure that doesn't fit is left out whole, since it's quick to place again.
pub fn Gesture.applied_to(self, drawing: Drawing) -> Drawing {
  if self is :inking(line) { return drawing.with_line(smoothed(line)) }
  Drawing.of(@outcome(drawing)) else drawing
}

fn smoothed(line: Stroke) -> Stroke { Stroke { ..line, spots: simplify(line.spots, jitter) } }

// A quick swipe jumps a long way between two events, so the whole of its path is rubbed.
fn untouched(strokes: [Stroke], from: Spot, to: Spot) -> List<Stroke> {
  steps = 1 + (2.0 * from.point().distance_to(to.point()) / eraser_radius).to_int_clamped(0, 500)
  path = List.filled_by(steps + 1, i => from.point().toward(to.point(), F64(i) / F64(steps)))
  strokes.filter(stroke => path.all(point => stroke.distance_to(point) > eraser_radius))
}
