// The text fields that have a limit, and whether they have reached it.
import browser
import ../rules/card { max_typed_message }

// The limits count as `maxlength` does, for which most emoji are two characters.
pub table Field | limit: Int {
  words         | 40
  message       | max_typed_message
}

// The field that was given more than it had room for, by the latest key or paste.
var overfilled: Field? = none

// A browser won't cut an emoji in half, so a field can lose something and still be one short.
pub fn is_full(field: Field, text: Str) -> Bool {
  text.utf16_size() >= field.limit - (if @overfilled == field { 1 } else { 0 })
}

pub fn before_input(field: Field, handle: EventHandle) {
  event = browser.event_of(handle)?.as<InputEvent>() else return
  input = event.target?.as<HTMLInputElement>() else return
  replaced = (input.selection_end else 0) - (input.selection_start else 0)
  wanted = input.value.utf16_size() - replaced + (event.data else "").utf16_size()
  @overfilled = if wanted > field.limit { field } else { none }
}
