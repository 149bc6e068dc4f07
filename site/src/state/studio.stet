// The pictures that are being made, and the gestures that change the current one.
import widgets/dialog
import widgets/toasts
import ../art/examples { Example }
import ../rules/drawing { Drawing, Spot, Stroke }
import ../rules/gesture { Gesture }
import ../rules/show { Show, settings_for }
import ../rules/strip { Change }
import ../rules/volley { Volley }
import ./draft
import ./saving
import ./theater
import ./toolbox
import ./viewport

pub const middle_of_sky = Spot { x: 0, y: 460 }

pub var gesture: Gesture? = none

// Where a mouse or the crosshair is resting over the sky.
pub var hover: Spot? = none

// The lines to show, which include what a gesture has done so far.
pub live strokes = @gesture?.outcome(draft.drawing) else draft.drawing.strokes

pub live frame = viewport.camera_below_strip(draft.drawing).frame()

pub live figure = toolbox.figure_for(@frame)

// A preview of the words or the stamp that's about to be placed.
pub live ghost = preview()

fn preview() -> List<Stroke> {
  chosen = @figure else return []
  if @gesture is not none or (@hover is none and toolbox.has_just_placed) { return [] }
  chosen.placed((@hover else middle_of_sky).point(), @frame)
}

// Whether the picture can hold what a gesture or a preview would add to it.
pub live has_room = Drawing.of(@strokes + @ghost) is not none

// How many pictures are fired before the current one.
pub live turn = draft.strip.pictures[..draft.strip.current].count(earlier => not earlier.is_empty())

pub live volley = Volley(draft.drawing, settings_for(@turn, draft.settings))

pub fn launch() {
  release()
  if Show.of(draft.card) is some(show) { theater.launch(show) }
}

pub fn choose(index: Int) {
  release()
  draft.choose(index)
}

pub fn rearrange(change: Change) {
  release()
  draft.take_step(change)
}

pub fn hover_over(spot: Spot?) { @hover = spot }

pub fn press(spot: Spot) {
  release()
  @gesture = match toolbox.tool {
    :pen => Gesture.pen(toolbox.ink, spot)
    :eraser => Gesture.eraser(draft.drawing, spot)
    :words | :stamp => @figure.map(chosen => Gesture.placing(chosen, @frame, spot))
  }
}

pub fn drag(spot: Spot) { @gesture = @gesture?.moved_to(spot) }

// Finishes the gesture, if there is one. Call this first to keep a line that's still under the pen.
pub fn release() {
  finished = @gesture else return
  wanted = finished.outcome(draft.drawing)
  redraw(finished.applied_to(draft.drawing))
  if draft.drawing.strokes != wanted {
    toasts.show("The sky is full. Erase something to make room.", kind: :warning)
  } else if finished is :placing(..) {
    toolbox.note_placed()
  }
}

// A key can't be dragged, so the pen goes down at one tap, and rules a straight line to the next.
pub fn tap(spot: Spot) {
  if @gesture is not none {
    release()
  } else if toolbox.tool == :pen {
    @gesture = Gesture.ruling(toolbox.ink, spot, spot)
  } else {
    press(spot)
    release()
  }
}

pub fn place_in_middle() {
  press(middle_of_sky)
  release()
}

pub fn cancel_gesture() { @gesture = none }

pub fn clear() {
  release()
  redraw(Drawing())
}

pub action open_example(example: Example) {
  skip if running

  release()
  loop {
    asked_about = copy draft.drawing
    if not await may_replace_picture() { return }

    // Another tab may have put some other picture in its place meanwhile.
    if draft.drawing == asked_about { break }
  }

  redraw(example.drawing())
}

// Undo isn't saved, so a picture that's replaced is gone once the page is closed.
fn may_replace_picture() -> Bool {
  if draft.drawing.is_empty() or Example.all.any(it => it.drawing() == draft.drawing) {
    return true
  }

  detail = "Undo can bring yours back, but only until you close or reload this page."
  await dialog.confirm("Replace your picture?", detail: detail, accept: "Replace")
}

// In the middle of a gesture, the thing to take back is that gesture.
pub fn undo() {
  if @gesture is none {
    draft.undo()
  } else {
    cancel_gesture()
    saving.save()
  }
}

pub fn redo() {
  if @gesture is none { draft.redo() }
}

fn redraw(changed: Drawing) {
  cancel_gesture()
  draft.take_step(:redraw(changed))
}
