// The pictures that are being made, and the gestures that change the current one.
import json
import storage
import widgets/dialog
import widgets/toasts
import ../art/examples { Example }
import ../rules/card { Card, message_from }
import ../rules/drawing { Drawing, Spot, Stroke }
import ../rules/gesture { Gesture }
import ../rules/grouping { SparkLimit }
import ../rules/history { History }
import ../rules/settings { Countdown, Gap }
import ../rules/sharing { RocketCount }
import ../rules/show { Show, settings_for }
import ../rules/strip { Change, Strip }
import ../rules/volley { Volley }
import ./theater
import ./toolbox
import ./viewport

pub const middle_of_sky = Spot { x: 0, y: 460 }

// This area outlasts a browser that's killed.
live saved =
  storage.slot("card", "", from_text: card_text, area: :unsent, on.outside_change: adopt_saved())

// The first versions of the page kept the card here. It's only read.
live saved_earlier = storage.slot("card", "")

var history = History(Strip(saved_card().pictures))
pub var settings = saved_card().settings
pub var message = saved_card().message
pub var gesture: Gesture? = none

// Where a mouse or the crosshair is resting over the sky.
pub var hover: Spot? = none

pub live strip = @history.strip()
pub live drawing = @strip.drawing()
pub live can_undo = @history.can_undo()
pub live can_redo = @history.can_redo()

// The lines to show, which include what a gesture has done so far.
pub live strokes = @gesture?.outcome(@drawing) else @drawing.strokes

pub live frame = viewport.camera_below_strip(@drawing).frame()

pub live figure = toolbox.figure_for(@frame)

// A preview of the words or the stamp that's about to be placed.
pub live ghost = preview()

fn preview() -> List<Stroke> {
  chosen = @figure else return []
  if @gesture is not none or (@hover is none and toolbox.has_just_placed) { return [] }
  chosen.placed((@hover else middle_of_sky).point(), @frame)
}

// Whether the picture can hold what a gesture or a preview would add to it.
pub live has_room = Drawing.of(@strokes + @ghost) is not none

// How many pictures are fired before the current one.
pub live turn = @strip.pictures[..@strip.current].count(earlier => not earlier.is_empty())

pub live volley = Volley(@drawing, settings_for(@turn, @settings))

pub live card = Card { pictures: @strip.pictures, settings: @settings, message: @message }

// The slot sets aside a copy of what this refuses, such as a card from a later version of the page.
fn card_text(stored: Str) -> Text? {
  text = try json.try_decode<Text>(stored)
  if Card.decode(text) is none { none } else { text }
}

fn saved_card() -> Card {
  found = Card.decode(@saved.value) else Card.decode(@saved_earlier.value)
  found else Card { pictures: [Example.birthday.drawing()] }
}

fn save() { @saved.set(@card.encode()) }

// Another tab has changed the card.
fn adopt_saved() {
  latest = Card.decode(@saved.value) else return
  (@settings, @message) = (latest.settings, latest.message)
  if latest.pictures == @strip.pictures { return }
  adopted = @strip.adopting(latest.pictures)
  if adopted.drawing() != @drawing { cancel_gesture() }

  // Undoing an older step here would now throw the other tab's work away.
  @history = History(adopted)
}

pub fn launch() {
  release()
  if Show.of(@card) is some(show) { theater.launch(show) }
}

pub fn set_limit(limit: SparkLimit) {
  @settings.limit = limit
  save()
}

pub fn set_countdown(countdown: Countdown) {
  @settings.countdown = countdown
  save()
}

pub fn set_gap(gap: Gap) {
  @settings.gap = gap
  save()
}

pub fn set_rocket_count(rocket_count: RocketCount?) {
  @settings.rocket_count = rocket_count
  save()
}

pub fn choose(index: Int) {
  release()
  @history.choose(index)
}

pub fn rearrange(change: Change) {
  release()
  take_step(change)
}

pub fn set_message(text: Str) {
  @message = message_from(text)
  save()
}

pub fn hover_over(spot: Spot?) { @hover = spot }

pub fn press(spot: Spot) {
  release()
  @gesture = match toolbox.tool {
    :pen => Gesture.pen(toolbox.ink, spot)
    :eraser => Gesture.eraser(@drawing, spot)
    :words | :stamp => @figure.map(chosen => Gesture.placing(chosen, @frame, spot))
  }
}

pub fn drag(spot: Spot) { @gesture = @gesture?.moved_to(spot) }

// Finishes the gesture, if there is one. Call this first to keep a line that's still under the pen.
pub fn release() {
  finished = @gesture else return
  wanted = finished.outcome(@drawing)
  redraw(finished.applied_to(@drawing))
  if @drawing.strokes != wanted {
    toasts.show("The sky is full. Erase something to make room.", kind: :warning)
  } else if finished is :placing(..) {
    toolbox.note_placed()
  }
}

// A key can't be dragged, so the pen goes down at one tap, and rules a straight line to the next.
pub fn tap(spot: Spot) {
  if @gesture is not none {
    release()
  } else if toolbox.tool == :pen {
    @gesture = Gesture.ruling(toolbox.ink, spot, spot)
  } else {
    press(spot)
    release()
  }
}

pub fn place_in_middle() {
  press(middle_of_sky)
  release()
}

pub fn cancel_gesture() { @gesture = none }

pub fn clear() {
  release()
  redraw(Drawing())
}

pub action open_example(example: Example) {
  skip if running

  release()
  loop {
    asked_about = copy @drawing
    if not await may_replace_picture() { return }

    // Another tab may have put some other picture in its place meanwhile.
    if @drawing == asked_about { break }
  }

  redraw(example.drawing())
}

// Undo isn't saved, so a picture that's replaced is gone once the page is closed.
fn may_replace_picture() -> Bool {
  if @drawing.is_empty() or Example.all.any(it => it.drawing() == @drawing) { return true }
  detail = "Undo can bring yours back, but only until you close or reload this page."
  await dialog.confirm("Replace your picture?", detail: detail, accept: "Replace")
}

// In the middle of a gesture, the thing to take back is that gesture.
pub fn undo() {
  if @gesture is none { @history.undo() }
  cancel_gesture()
  save()
}

pub fn redo() {
  if @gesture is not none { return }
  @history.redo()
  save()
}

fn redraw(changed: Drawing) {
  cancel_gesture()
  take_step(:redraw(changed))
}

fn take_step(change: Change) {
  @history.take_step(change)
  save()
}
