// Nothing that's typed is left out without a warning that can be read.
import test_tabs { BrowserTab, css }
import ./page {
  drag_through, has_lines, is_inside, open_empty_sky, open_page, open_with, saved_card, sky,
}
import ./rules/card { Card }
import ./rules/drawing { max_spots }
import ./rules/sketches { drawing_of, line }

with test_tabs

const no_letters = "Some of that has no firework letters. Use the pen for it."
const words_are_full = "The field is full, at 40 characters."
const message_is_full = "The message is full, at 100 characters."
const no_room = "The sky has no room for that. Erase something first."
const words_field = "Words to write"

// Whether this is on the screen, and not just there for a screen reader.
fn can_read(tab: BrowserTab, warning: Str) -> Bool {
  target = css("[role=status]", showing: warning)
  if tab.count(target) == 0 { return false }
  is_inside(tab.bounding_box(target), tab.bounding_box(sky()))
    and not tab.overflows_horizontally(target)
}

test "the warning about a letter can be read on a phone, and is in nothing's way" {
  (width, height) = each((667, 375), (844, 390), (568, 320), (320, 568))
  tab = open_page()
  tab.resize(width, height)
  tab.click("Words")
  tab.type(words_field, "Sæther")
  expect can_read(tab, no_letters)
  warning = tab.bounding_box(css(".hint"))
  expect not tab.bounding_boxes(css("button, input")).any(box => box.overlaps(warning))
  tab.click(words_field)
  tab.type(words_field, "Søren")
  expect not tab.has_text(css(".dock"), no_letters)
  tab.click("Place")
  expect tab.value(words_field) == ""
}

test "a long greeting is written whole" {
  tab = open_empty_sky()
  tab.resize(1366, 657)
  tab.click("Words")
  tab.type(words_field, "Happy birthday Christopher")
  expect tab.texts(css(".hint")) == ["Now press the sky where it should go."]
  tab.click("Place")
  expect has_lines(tab, 42)
}

test "Words keeps the first 40 characters, and says that it's full" {
  (width, height) = each((1366, 657), (667, 375))
  text = "Happy fortieth birthday, dear Christopher"
  tab = open_page()
  tab.resize(width, height)
  tab.click("Words")
  if each(true, false) { tab.type(words_field, text) } else { tab.paste(words_field, text) }
  expect tab.value(words_field) == "Happy fortieth birthday, dear Christophe"
  expect can_read(tab, words_are_full)
  tab.press("backspace")
  expect not tab.has_text(css(".dock"), words_are_full)
}

// Texts that end a little before a field's limit, at it, and past it. A browser counts the emoji
// as two characters, and won't cut it in half.
fn texts_around(limit: Int) -> List<Text> {
  endings = ["", "a", "aa", "aaa", "æ", "aaæ", "🎂", "a🎂", "aa🎂", "🎂a"]
  endings.map(ending => "l".repeat(limit - 2) + ending)
}

// A test's paste, unlike a real one, sends no beforeinput. So the end is typed.
fn enter(tab: BrowserTab, field: Str, text: Str) {
  ending = text.replace("l", "")
  tab.type(field, "")
  tab.paste(field, text.first_bytes(text.size - ending.size))
  for key in ending.chars { tab.press("{key}") }
}

test "Words warns just when it's full, or has lost or can't write something, in every window" {
  set_time_limit(120s)
  (width, height) = each((320, 568), (568, 320), (1366, 657))
  tab = open_empty_sky()
  tab.resize(width, height)
  tab.click("Words")
  for text in texts_around(40) {
    enter(tab, words_field, text)
    kept = tab.value(words_field)
    expect text.starts_with(kept) and (kept == text) == (text.utf16_size() <= 40)
    expect can_read(tab, words_are_full) == (text.utf16_size() >= 40)
    expect can_read(tab, no_letters) == (kept.contains("æ") or kept.contains("🎂"))
  }
}

test "Send warns just when the message is full, or has lost something, in every window" {
  set_time_limit(120s)
  (width, height) = each((320, 568), (568, 320))
  tab = open_empty_sky()
  drag_through(tab, [(0, 600)])
  tab.resize(width, height)
  tab.click("Send")
  for text in texts_around(100) {
    enter(tab, css("#message"), text)
    kept = saved_card(tab).message
    expect text.starts_with(kept) and (kept == text) == (text.utf16_size() <= 100)
    expect can_read(tab, message_is_full) == (text.utf16_size() >= 100)
  }
}

test "letters that are typed while the field hasn't the focus keep to its limit" {
  tab = open_empty_sky()
  tab.click("Words")
  tab.type(words_field, "l".repeat(39))
  for key in ["a", "b"] { tab.press_in("Red", key) }
  expect tab.value(words_field) == "l".repeat(39) + "a" and can_read(tab, words_are_full)
}

test "words that the sky has no room for are warned of before they're placed" {
  // An L has three bends and ends.
  tab = open_with(Card {
    pictures: [drawing_of([line(:red, List.filled(max_spots - 3, (0, 700)))])],
  })

  tab.resize(568, 320)
  tab.click("Words")
  tab.type(words_field, "LL")
  expect can_read(tab, no_room)
  tab.type(words_field, "L")
  expect not can_read(tab, no_room)
  tab.click("Place")
  expect has_lines(tab, 2) and not can_read(tab, no_room)
}
