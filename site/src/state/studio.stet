// The picture that's being made, and the tools that change it.
import extra/undo
import widgets/toasts
import ../art/examples { Example }
import ../rules/drawing { Drawing, Ink, Spot, Stroke }
import ../rules/gesture { Gesture }
import ../rules/show { Settings, Show }
import ./theater

pub type Tool = pen | eraser

pub var drawing = Example.birthday.drawing()
pub var settings = Settings {}
pub var history = undo.History<Drawing>.new(max_steps: 200)
pub var tool = Tool.pen
pub var ink = Ink.gold
pub var gesture: Gesture? = none

// Where a mouse is resting over the sky.
pub var hover: Spot? = none

// The lines to show, which include what a gesture has done so far.
pub live strokes = @gesture?.outcome(@drawing) else @drawing.strokes

pub live show = Show(@drawing, @settings)

pub fn launch() {
  cancel_gesture()
  if not @drawing.is_empty() { theater.launch(@show) }
}

pub fn choose_tool(chosen: Tool) { @tool = chosen }

// Someone who picks a color wants to draw with it, and not to go on erasing.
pub fn choose_ink(chosen: Ink) {
  @ink = chosen
  if @tool == :eraser { @tool = :pen }
}

pub fn hover_over(spot: Spot?) { @hover = spot }

pub fn press(spot: Spot) {
  @gesture = match @tool {
    :pen => Gesture.pen(@ink, spot)
    :eraser => Gesture.eraser(@drawing, spot)
  }
}

pub fn drag(spot: Spot) { @gesture = @gesture?.moved_to(spot) }

pub fn release() {
  if @gesture is some(gesture) { redraw(gesture.outcome(@drawing)) }
}

pub fn cancel_gesture() { @gesture = none }

pub fn clear() { redraw([]) }
pub fn open_example(example: Example) { redraw(example.drawing().strokes) }

// In the middle of a gesture, the thing to take back is that gesture.
pub fn undo() {
  if @gesture is none { @history.undo(edit @drawing) }
  cancel_gesture()
}

pub fn redo() {
  cancel_gesture()
  @history.redo(edit @drawing)
}

// Replaces the drawing, as one step that can be undone.
fn redraw(take new_strokes: List<Stroke>) {
  cancel_gesture()
  if Drawing.of(new_strokes) is some(changed) {
    @history.change(edit @drawing, it => it = changed)
  } else {
    toasts.show("The sky is full. Erase something to make room.", kind: :warning)
  }
}
