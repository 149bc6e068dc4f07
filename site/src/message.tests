// At the last zero, the whole picture can be seen, and the whole message read.
import test_tabs { BoundingBox, BrowserTab, css, wait }
import ./art/examples { Example }
import ./page { light_fuse, open_with, sky }
import ./rules/card { Card }
import ./rules/drawing { Drawing }
import ./rules/sketches { drawing_of, line }

with test_tabs

const long_message = "Happy fortieth birthday, Margaret! With all our love from Tom, Anna, little Ben and Biscuit the dog"

fn frame(half_width: Int, bottom: Int, top: Int) -> Drawing {
  (left, right) = (-half_width, half_width)
  drawing_of([
    line(:gold, [(left, bottom), (right, bottom), (right, top), (left, top), (left, bottom)]),
  ])
}

fn watch_last_zero(card: Card, is_friend: Bool = true) -> BrowserTab {
  tab = if is_friend { light_fuse(card) } else { open_with(card) }
  if not is_friend { tab.click("Launch") }
  tab.click(css(".marks button:last-child"))
  tab
}

fn turn_to(tab: BrowserTab, width: Int, height: Int) {
  tab.resize(width, height)
  wait(300ms)
}

// Returns its box, having seen that it's all in the window, and clear of the controls.
fn readable_message(tab: BrowserTab) -> BoundingBox {
  (box, window) = (tab.bounding_box(css(".message span")), tab.bounding_box(sky()))
  expect 0.0 <= box.x <= window.width - box.width and box.y >= 0.0
  expect box.y + box.height <= tab.bounding_box(css(".transport")).y
  expect not tab.overflows_horizontally(css(".message, .message span"))
  box
}

fn is_spark(tab: BrowserTab, x: F64, y: F64) -> Bool {
  color = tab.color_at(sky(), x, y)
  max(color.r, max(color.g, color.b)) > 200
}

// The last place of each bright stretch. One that's cut off by either end isn't counted.
fn ends_of_stretches(size: F64, is_bright: fn(F64) -> Bool) -> List<F64> {
  bright = List.filled_by(size.to_int_clamped(0, 4000), at => is_bright(F64(at)))
  var ends = List<F64>()
  for at in (bright.find(false) else 0) + 1..bright.size {
    if bright[at - 1] and not bright[at] { ends.push(F64(at - 1)) }
  }

  ends
}

// Where the middle of the window crosses the picture's lines, from the top down.
fn crossings(tab: BrowserTab) -> List<F64> {
  window = tab.bounding_box(sky())
  ends_of_stretches(window.height, y => is_spark(tab, window.width / 2.0, y))
}

fn expect_frame_above_message(tab: BrowserTab) {
  [top, bottom] = crossings(tab) else panic("the frame's top and bottom aren't both in view")
  expect bottom < readable_message(tab).y
  width = tab.bounding_box(sky()).width
  expect ends_of_stretches(width, x => is_spark(tab, x, (top + bottom) / 2.0)).size == 2
}

test "a long message is clear of the cake, for the sender and for a friend" {
  set_time_limit(120s)
  card = Card { pictures: [Example.birthday.drawing()], message: long_message }
  tab = watch_last_zero(card, is_friend: each(false, true))
  for (width, height) in [(320, 568), (568, 320), (667, 375)] {
    turn_to(tab, width, height)
    plate = crossings(tab).last() else panic("the cake isn't there")
    expect plate < readable_message(tab).y
  }
}

test "a long message is clear of a low frame, and stays so when the phone is turned" {
  set_time_limit(120s)
  message = each(long_message, "W".repeat(100))
  tab = watch_last_zero(Card { pictures: [frame(300, 130, 700)], message })
  for (width, height) in [(390, 664), (844, 390), (390, 664)] {
    turn_to(tab, width, height)
    expect_frame_above_message(tab)
  }
}
