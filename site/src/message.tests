// At the last zero, the whole picture can be seen, and the whole message read.
import random
import test_tabs { BoundingBox, BrowserTab, css, wait }
import unicode
import ./art/examples { Example }
import ./page { is_inside, light_fuse, open_with, saved_card, shines, sky, stop_at }
import ./rules/camera { Camera }
import ./rules/card { Card }
import ./rules/drawing { Drawing }
import ./rules/sampling { sample }
import ./rules/sketches { blue_dot, drawing_of, line }

with test_tabs

const long_message = "Happy fortieth birthday, Margaret! With all our love from Tom, Anna, little Ben and Biscuit the dog"

fn frame(half_width: Int, bottom: Int, top: Int) -> Drawing {
  (left, right) = (-half_width, half_width)
  drawing_of([
    line(:gold, [(left, bottom), (right, bottom), (right, top), (left, top), (left, bottom)]),
  ])
}

fn watch_last_zero(card: Card, is_friend: Bool = true) -> BrowserTab {
  tab = if is_friend { light_fuse(card) } else { open_with(card) }
  if not is_friend { tab.click("Launch") }
  tab.click(css(".marks button:last-child"))
  tab
}

fn resize_to(tab: BrowserTab, width: Int, height: Int) {
  tab.resize(width, height)
  wait(300ms)
}

// Returns its box, having seen that it's all in the window, and clear of the controls.
fn readable_message(tab: BrowserTab) -> BoundingBox {
  box = tab.bounding_box(css(".message span"))
  expect is_inside(box, tab.bounding_box(sky()))
  expect box.y + box.height <= tab.bounding_box(css(".transport")).y
  expect not tab.overflows_horizontally(css(".message, .message span"))
  box
}

fn is_spark(tab: BrowserTab, x: F64, y: F64) -> Bool { shines(tab.color_at(sky(), x, y)) }

// One pixel could fall between two of a line's sparks, so this looks at two.
fn is_line(tab: BrowserTab, x: F64, y: F64, is_level: Bool) -> Bool {
  is_spark(tab, x, y)
    or if is_level { is_spark(tab, x + 2.0, y) } else { is_spark(tab, x, y + 2.0) }
}

// The last place of each bright stretch. One that's cut off by either end isn't counted.
fn ends_of_stretches(size: F64, is_bright: fn(F64) -> Bool) -> List<F64> {
  bright = List.filled_by(size.to_int_clamped(0, 4000), at => is_bright(F64(at)))
  var ends = List<F64>()
  for at in (bright.find(false) else 0) + 1..bright.size {
    if bright[at - 1] and not bright[at] { ends.push(F64(at - 1)) }
  }

  ends
}

// Where the middle of the window crosses the picture's lines, from the top down.
fn crossings(tab: BrowserTab) -> List<F64> {
  window = tab.bounding_box(sky())
  ends_of_stretches(window.height, y => is_line(tab, window.width / 2.0, y, true))
}

fn expect_frame_above_message(tab: BrowserTab) {
  [top, bottom] = crossings(tab) else panic("the frame's top and bottom aren't both in view")
  expect bottom < readable_message(tab).y

  // The frame is centered, so its left side will do for both.
  middle = tab.bounding_box(sky()).width / 2.0
  expect ends_of_stretches(middle, x => is_line(tab, x, (top + bottom) / 2.0, false)).size == 1
}

test "a long message is clear of the cake, for the sender and for a friend" {
  set_time_limit(120s)
  card = Card { pictures: [Example.birthday.drawing()], message: long_message }
  tab = watch_last_zero(card, is_friend: each(false, true))
  for (width, height) in [(320, 568), (568, 320), (667, 375)] {
    resize_to(tab, width, height)
    plate = crossings(tab).last() else panic("the cake isn't there")
    message_top = readable_message(tab).y
    expect plate < message_top
    camera = Camera(width, height, card.pictures).above_message(message_top, card.pictures)
    pixels = sample(card.pictures[0]).map(dot => camera.to_screen(dot.spot.point()))
    expect pixels.count(it => it.y < message_top and is_spark(tab, it.x, it.y)) == 1072
  }
}

test "a long message is clear of a low frame, and stays so when the phone is turned" {
  set_time_limit(120s)
  message = each(long_message, "W".repeat(100))
  tab = watch_last_zero(Card { pictures: [frame(300, 130, 700)], message })
  for (width, height) in [(390, 664), (844, 390), (390, 664)] {
    resize_to(tab, width, height)
    expect_frame_above_message(tab)
  }
}

// A message is one of these, over and over. The third is among the widest characters in a font.
table Filler | text: Str {
  prose      | "Happy birthday, dear Margaret! "
  unbroken   | "W"
  wide       | "‱"
  gappy      | "WWWWWWWWWWWW "
  hebrew     | "מזל טוב "
}

fn message_of(filler: Filler, length: Int) -> Text {
  unicode.first_graphemes(filler.text.repeat(length), length)
}

// Reading the pixels is slow, so this draws only a few cases. camera.tests draws many more.
test "any message is clear of any last picture, in any window" {
  set_time_limit(120s)
  var rng = random.new(each(0..16))
  picture = frame(300 + rng.below(901), 130 + rng.below(271), 700 + rng.below(801))
  message = message_of(Filler.all[rng.below(Filler.all.size)], 1 + rng.below(100))
  (width, height) = (320 + rng.below(1081), 320 + rng.below(441))
  card = Card { pictures: [blue_dot(), picture, Drawing()], message }
  tab = watch_last_zero(card, is_friend: false)
  resize_to(tab, if height < 568 { max(width, 568) } else { width }, height)
  expect_frame_above_message(tab)
}

test "the longest messages are clear of the largest picture in the smallest windows" {
  set_time_limit(120s)
  message = message_of(each(Filler.all), 100)
  tab = watch_last_zero(Card { pictures: [frame(1200, 130, 1500)], message })
  for (width, height) in [(320, 568), (568, 320)] {
    resize_to(tab, width, height)
    expect_frame_above_message(tab)
  }
}

test "a message is never smaller than 14 pixels" {
  // Dots are so narrow that these fit on one line, which is 1.2 times as high as its letters.
  tab = watch_last_zero(Card { pictures: [blue_dot()], message: ".".repeat(each(1, 100)) })
  resize_to(tab, 568, 320)
  expect 14.0 <= readable_message(tab).height / 1.2 < 28.0
}

test "on a phone, a message is written smaller once it has more than 40 characters" {
  (letters, pixels) = each((40, 20.8), (41, 17.16))

  // These fit on one line too.
  tab = watch_last_zero(Card { pictures: [blue_dot()], message: "i".repeat(letters) })
  resize_to(tab, 390, 844)
  expect (readable_message(tab).height / 1.2).is_near(pixels, 0.05)
}

test "a show with no message to read has the usual view" {
  picture = frame(300, 130, 700)
  tab = watch_last_zero(Card { pictures: [picture], message: each("", "  ") })
  for (width, height) in [(320, 568), (568, 320)] {
    resize_to(tab, width, height)
    for spot in picture.strokes[0].spots {
      pixel = Camera(width, height, [picture]).to_screen(spot.point())
      expect is_spark(tab, pixel.x, pixel.y)
    }
  }
}

test "the view doesn't jump when the message appears" {
  picture = frame(300, 130, 700)
  tab = watch_last_zero(Card { pictures: [picture, picture], message: long_message })
  resize_to(tab, 568, 320)
  at_last_zero = crossings(tab)
  _ = stop_at(tab, 0)
  expect tab.texts(css(".message")) == [""] and crossings(tab) == at_last_zero
}

test "a message runs in the direction of its first letter, where it's typed and in the sky" {
  set_time_limit(120s)
  (message, direction) = each(
    ("מזל טוב Sam, אוהבים אותך!", "rtl"),
    ("Love you, Sam!", "ltr"),
    ("40! 🎂 عيد ميلاد سعيد Sam", "rtl"),
    ("Sam, מזל טוב ואוהבים אותך!", "ltr"),
  )

  sender = open_with(Card { pictures: [blue_dot()] })
  sender.click("Send")
  sender.paste(css("#message"), message)
  expect sender.count(css("#message:dir({direction})")) == 1
  for step in ["Close", "Launch", "Go to zero"] { sender.click(step) }
  for tab in [sender, watch_last_zero(saved_card(sender))] {
    expect tab.texts(css(".message span:dir({direction})")) == [message]
  }
}
