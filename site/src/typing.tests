// Nothing that's typed is left out without a warning that can be read.
import test_tabs { BrowserTab, css }
import ./page { has_lines, open_empty_sky, open_page }

with test_tabs

const no_letters = "Some of that has no firework letters. Use the pen for it."
const words_are_full = "The field is full, at 40 characters."
const words_field = "Words to write"

// Whether this is on the screen, and not just there for a screen reader.
fn can_read(tab: BrowserTab, warning: Str) -> Bool {
  target = css("[role=status]", showing: warning)
  if tab.count(target) == 0 { return false }
  (box, window) = (tab.bounding_box(target), tab.bounding_box(css("#sky")))
  0.0 <= box.x <= window.width - box.width
    and 0.0 <= box.y <= window.height - box.height
    and not tab.overflows_horizontally(target)
}

test "the warning about a letter can be read on a phone, and is in nothing's way" {
  (width, height) = each((667, 375), (844, 390), (568, 320), (320, 568))
  tab = open_page()
  tab.resize(width, height)
  tab.click("Words")
  tab.type(words_field, "Sæther")
  expect can_read(tab, no_letters)
  warning = tab.bounding_box(css(".hint"))
  expect not tab.bounding_boxes(css("button, input")).any(box => box.overlaps(warning))
  tab.click(words_field)
  tab.type(words_field, "Søren")
  expect not tab.has_text(css(".dock"), no_letters)
  tab.click("Place")
  expect tab.value(words_field) == ""
}

test "a long greeting is written whole" {
  tab = open_empty_sky()
  tab.resize(1366, 657)
  tab.click("Words")
  tab.type(words_field, "Happy birthday Christopher")
  expect tab.texts(css(".hint")) == ["Now press the sky where it should go."]
  tab.click("Place")
  expect has_lines(tab, 42)
}

test "Words keeps the first 40 characters, and says that it's full" {
  (width, height) = each((1366, 657), (667, 375))
  text = "Happy fortieth birthday, dear Christopher"
  tab = open_page()
  tab.resize(width, height)
  tab.click("Words")
  if each(true, false) { tab.type(words_field, text) } else { tab.paste(words_field, text) }
  expect tab.value(words_field) == "Happy fortieth birthday, dear Christophe"
  expect can_read(tab, words_are_full)
  tab.press("backspace")
  expect not tab.has_text(css(".dock"), words_are_full)
}
