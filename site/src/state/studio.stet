// The gestures that change the current picture, and what becomes of one that's under way when
// something else changes the strip.
import widgets/toasts
import ../rules/drawing { Drawing, Spot }
import ../rules/gesture { Gesture }
import ../rules/strip { Change }
import ./draft
import ./saving
import ./toolbox
import ./viewport

pub const middle_of_sky = Spot { x: 0, y: 460 }

pub var gesture: Gesture? = none

// The lines to show, which include what a gesture has done so far.
pub live strokes = @gesture?.outcome(draft.drawing) else draft.drawing.strokes

pub live frame = viewport.camera_below_strip(draft.drawing).frame()

pub live figure = toolbox.figure_for(@frame)

pub fn press(spot: Spot) {
  release()
  @gesture = match toolbox.tool {
    :pen => Gesture.pen(toolbox.ink, spot)
    :eraser => Gesture.eraser(draft.drawing, spot)
    :words | :stamp => @figure.map(chosen => Gesture.placing(chosen, @frame, spot))
  }
}

pub fn drag(spot: Spot) { @gesture = @gesture?.moved_to(spot) }

// Finishes the gesture, if there is one. Call this first to keep a line that's still under the pen.
pub fn release() {
  finished = @gesture else return
  wanted = finished.outcome(draft.drawing)
  redraw(finished.applied_to(draft.drawing))
  if draft.drawing.strokes != wanted {
    toasts.show("The sky is full. Erase something to make room.", kind: :warning)
  } else if finished is :placing(..) {
    toolbox.note_placed()
  }
}

// A key can't be dragged, so the pen goes down at one tap, and rules a straight line to the next.
pub fn tap(spot: Spot) {
  if @gesture is not none {
    release()
  } else if toolbox.tool == :pen {
    @gesture = Gesture.ruling(toolbox.ink, spot, spot)
  } else {
    press(spot)
    release()
  }
}

pub fn place_in_middle() {
  press(middle_of_sky)
  release()
}

pub fn cancel_gesture() { @gesture = none }

// Replaces the current picture, as one step.
pub fn redraw(changed: Drawing) {
  cancel_gesture()
  draft.take_step(:redraw(changed))
}

pub fn clear() {
  release()
  redraw(Drawing())
}

pub fn choose(index: Int) {
  release()
  draft.choose(index)
}

pub fn rearrange(change: Change) {
  release()
  draft.take_step(change)
}

// In the middle of a gesture, the thing to take back is that gesture.
pub fn undo() {
  if @gesture is none {
    draft.undo()
  } else {
    cancel_gesture()
    saving.save()
  }
}

pub fn redo() {
  if @gesture is none { draft.redo() }
}
