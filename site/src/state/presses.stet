// Keeps the second press of a double click from changing a picture. The first may have closed a
// menu or a dialog, so the second lands on whatever was under it. Stet has a guard like this, but
// it leaves out the sky, and a mouse that slips between its presses.
import browser
import ../rules/vector { Vector }

// A press is the second of a double click if it's this soon after one on a control, and this near.
const double_time = 500ms
const double_pixels = 24.0

// Whatever can change a picture has `data-edits`, apart from the widget that asks "Replace?".
const editors = "[data-edits], [role=alertdialog]"

// These act once for a double click, though any other control acts for each press.
const single_editors = "[data-edits=once]"

data Press { control: Element, pixel: Vector }

var latest: Press? = none
var is_ignored = false

// The press before, for as long as it could be the first of a double click on a control.
var first: Press? = none

// These listeners hear each event before any handler does, even inside a dialog.
pub fn watch() {
  document.on_pointerdown(event => begin(event), capture: true)
  document.on_pointerup(_ => if not @is_ignored { remember_latest() }, capture: true)
  document.on_click(event => click(event), capture: true)
}

fn begin(event: browser.PointerEvent) {
  target = event.target_element else return
  pixel = Vector { x: event.client_x, y: event.client_y }
  press = Press { control: target.closest("button") else target, pixel }
  (@latest, @is_ignored) = (press, is_stray(press))
  if @is_ignored { event.stop_propagation() }
}

fn is_stray(press: Press) -> Bool {
  earlier = @first else return false
  press.pixel.distance_to(earlier.pixel) < double_pixels
    and press.control.closest(editors) is not none
    and not press.control.is_same_node(earlier.control)
}

action remember_latest() {
  restart if running

  @first = if @latest is some(press) and press.control.id != "sky" { press } else { none }

  // The control may keep the page busy, and the second press waiting, until the next frame.
  _ = await Window.next_frame()
  await sleep(double_time)
  @first = none
}

// A click's `detail` is how many there have been in a row, or 0 if it came from the keyboard.
fn click(event: browser.PointerEvent) {
  is_repeat = event.detail > 1 and event.target_element?.closest(single_editors) is not none
  if is_repeat or (@is_ignored and event.detail > 0) {
    event.prevent_default()
    event.stop_propagation()
  }

  @is_ignored = false
}
