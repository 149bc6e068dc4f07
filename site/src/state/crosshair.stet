// The keyboard's pointer, which shows while the sky has the focus.
import ../rules/vector { Vector }
import ./preview
import ./studio

// These are in the sky's units. A step is less than the eraser's radius, so any line can be hit.
const step = 10.0
const fine_step = 2.0

pub var is_shown = false
var wanted = studio.middle_of_sky

// The window may have shrunk since it was moved.
pub live spot = studio.frame.nearest_spot(@wanted.point())

// A click gives the sky the focus too, but needs no crosshair. Nor does Alt+Tab or Ctrl+Tab.
pub fn show_after_tab(event: KeyEvent) {
  if event.key == "Tab" and not has_modifier(event) { appear() }
}

fn has_modifier(event: KeyEvent) -> Bool { event.ctrl or event.meta or event.alt }

fn appear() {
  @is_shown = true
  preview.hover_over(@spot)
}

pub fn hide() {
  if not @is_shown { return }
  @is_shown = false
  studio.release()
  preview.hover_over(none)
}

pub fn press(event: KeyEvent) {
  is_dragging = studio.gesture is not none and not @is_shown
  if is_dragging or has_modifier(event) { return }
  if direction_of(event.key) is some(direction) {
    event.prevent_default()
    move_by(direction * (if event.shift { fine_step } else { step }))
  } else if event.key is " " | "Enter" and @is_shown and not event.repeat {
    event.prevent_default()
    studio.tap(@spot)
  }
}

fn move_by(offset: Vector) {
  @wanted = studio.frame.nearest_spot(@spot.point() + offset)
  appear()
  studio.drag(@spot)
}

table direction_of(key: Str) -> Vector? {
  "ArrowLeft"  => Vector { x: -1.0 }
  "ArrowRight" => Vector { x: 1.0 }
  "ArrowUp"    => Vector { y: 1.0 }
  "ArrowDown"  => Vector { y: -1.0 }
  else         => none
}
