import test_tabs { BrowserTab, css, wait }
import ./art/lettering
import ./rules/camera { Camera }
import ./rules/card { Card }
import ./rules/drawing { Drawing, Stroke, max_spots }
import ./rules/sketches { drawing_of, line }
import ./page {
  color_at, drag_through, has_lines, is_lit, open_empty_sky, point_at, saved_card, sky, store_card,
}

with test_tabs

test "words are centered where the pointer lets go, and are one step to undo" {
  tab = open_empty_sky()
  tab.click("Words")
  expect tab.is_focused("Words to write")
  tab.type("Words to write", "h")
  drag_through(tab, [(0, 300), (-300, 600)])

  // An H is 63 wide and 90 tall.
  expect has_lines(tab, 3) and is_lit(tab, -331, 640) and is_lit(tab, -269, 560)
  expect not is_lit(tab, -300, 640) and not is_lit(tab, -31, 340)
  expect tab.value("Words to write") == ""
  tab.click("Undo")
  expect has_lines(tab, 0)
}

test "words can be sized and placed from the keyboard" {
  tab = open_empty_sky()
  tab.click("Words")
  tab.type("Size", "200")
  tab.type("Words to write", "I")
  tab.press("enter")
  expect has_lines(tab, 1) and is_lit(tab, 0, 548) and not is_lit(tab, 0, 560)
}

fn type_on_a_phone(words: Str, percent: Int) -> BrowserTab {
  tab = open_empty_sky()
  tab.resize(390, 844)
  tab.click("Words")
  tab.type("Size", "{percent}")
  tab.type("Words to write", words)
  wait(200ms)
  tab
}

// The left, right, bottom and top of each word of "Happy birthday Alexandra".
fn boxes_of_words(strokes: [Stroke]) -> List<(Int, Int, Int, Int)> {
  var boxes = List<(Int, Int, Int, Int)>(), start = 0
  for word in ["Happy", "birthday", "Alexandra"] {
    end = start + lettering.write(word, :gold, 90.0).curves.size
    spots = strokes[start..end].flat_map(stroke => stroke.spots)
    (xs, ys) = (spots.map(it => Int(it.x)).sorted(), spots.map(it => Int(it.y)).sorted())
    boxes.push((xs[0], xs[xs.size - 1], ys[0], ys[ys.size - 1]))
    start = end
  }

  expect start == strokes.size
  boxes
}

test "words that are too wide are previewed and placed as centered lines, in one step" {
  set_time_limit(120s)
  tab = type_on_a_phone("Happy birthday Alexandra", 100)
  tab.click("Place")
  strokes = saved_card(tab).pictures[0].strokes

  // By the alphabet's widths, the words are 416, 628 and 778 across.
  expect boxes_of_words(strokes)
    == [(-208, 208, 541, 631), (-314, 314, 415, 505), (-389, 389, 289, 379)]
  tab.click("Undo")
  expect has_lines(tab, 0)

  tab.type("Words to write", "Happy birthday Alexandra")
  wait(200ms)
  for stroke in strokes {
    pixel = Camera(390, 844, [Drawing()]).to_screen(stroke.spots[0].point())
    expect [(-0.5, -0.5), (-0.5, 0.5), (0.5, -0.5), (0.5, 0.5)].any(((x, y)) => {
      tab.color_at(sky(), pixel.x + x, pixel.y + y).r > 70
    })
  }
}

test "lines shrink together if a word is still too wide" {
  tab = type_on_a_phone("Happy birthday Alexandra", 200)
  tab.click("Place")
  boxes = boxes_of_words(saved_card(tab).pictures[0].strokes)
  expect boxes.map(box => box.3 - box.2) == [91, 90, 91] and boxes[2].1 == 390
}

test "blank words place nothing, and words that can't be written get advice" {
  tab = open_empty_sky()
  tab.click("Words")
  tab.type("Words to write", " ")
  drag_through(tab, [(0, 400)])
  expect has_lines(tab, 0) and tab.texts(css(".hint")) == ["Type a name or a wish."]
  tab.type("Words to write", "美")
  expect tab.is_disabled("Place")
  expect tab.texts(css(".hint")) == ["Some of that has no firework letters. Use the pen for it."]
}

test "a stamp is previewed under the pointer, and can be placed again and again" {
  tab = open_empty_sky()
  tab.click("Stamps")
  tab.click("Star")
  point_at(tab, -300, 500)

  // The star is 199 tall, so its tip is 99 above its middle.
  expect not is_lit(tab, -300, 599) and color_at(tab, -300, 599).r > 120 and has_lines(tab, 0)
  drag_through(tab, [(-300, 500)])
  drag_through(tab, [(300, 500)])
  expect has_lines(tab, 2) and is_lit(tab, -300, 599) and is_lit(tab, 300, 599)
}

test "a sky that's full says so, and keeps what it has" {
  set_time_limit(120s)
  tab = open_empty_sky()
  tab.click("Stamps")
  tab.click("Durian")
  warning = "The sky is full. Erase something to make room."
  var placed = 0
  while placed < 30 and not tab.is_visible(warning) {
    tab.click("Place")
    placed += 1
  }

  // A durian has 36 lines.
  expect tab.is_visible(warning) and has_lines(tab, 36 * (placed - 1))
}

test "a line that fills the sky is kept as far as there was room" {
  set_time_limit(120s)
  nearly_full = drawing_of([line(:red, List.filled(max_spots - 3, (0, 700)))])
  tab = open_empty_sky()
  store_card(tab, Card { pictures: [nearly_full] })
  drag_through(tab, [(-200, 300), (0, 300), (0, 500), (200, 500)])
  expect tab.is_visible("The sky is full. Erase something to make room.")
  expect is_lit(tab, -100, 300) and is_lit(tab, 0, 400) and not is_lit(tab, 100, 500)
}
