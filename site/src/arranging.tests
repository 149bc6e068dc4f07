// Makes shows of several pictures with the strip.
import test_tabs { BrowserTab, css, role, wait }
import ./page {
  drag_through, has_lines, is_lit, open_empty_sky, open_page, open_with, point_at, saved_card, sky,
  store_card, timeline,
}
import ./rules/card { Card }
import ./rules/drawing { Drawing }
import ./rules/sketches { blue_dot, gold_line, red_line }

with test_tabs

fn open_three() -> BrowserTab {
  open_with(Card { pictures: [gold_line(), red_line(), blue_dot()] })
}

// A letter for the first color in each thumbnail, or E if it's empty. The current one's is a
// capital.
fn strip(tab: BrowserTab) -> Text {
  letters = List.filled_by(tab.count(role(:tab)), i => {
    thumbnail = "[role=tab]:nth-child({i + 1})"
    colors = [("g", "#ffc247"), ("r", "#ff5340"), ("b", "#4db5ff")]
    found = colors.first_where(it => tab.count(css("{thumbnail} [stroke='{it.1}']")) > 0)
    letter: Text = found?.0 else "e"
    is_current = tab.attribute(css(thumbnail), "aria-selected") == "true"
    if is_current { letter.upper_ascii() } else { letter }
  })

  letters.join("")
}

test "Undo and Redo make the picture that they affect current, and choosing is no step" {
  set_time_limit(120s)
  tab = open_three()
  for (step, expected) in [
    ("Picture 2", "gRb"), ("Later", "gbR"), ("Remove", "gB"), ("Picture 1", "Gb"),
    ("Undo", "gbR"), ("Undo", "gRb"), ("Picture 1", "Grb"), ("Redo", "gbR"), ("Redo", "gB"),
    ("Earlier", "Bg"), ("Add", "bEg"), ("Picture 3", "beG"), ("Copy", "begG"),
    ("Picture 1", "Begg"),
    ("Clear the sky", "Eegg"), ("Picture 2", "eEgg"), ("Undo", "Begg"), ("Undo", "beG"),
    ("Undo", "Bg"), ("Redo", "bEg"), ("Redo", "begG"), ("Redo", "Eegg"),
  ] {
    tab.click(step)
    expect strip(tab) == expected
  }
}

test "a copy is a picture of its own, there are five at most, and the empty ones aren't played" {
  tab = open_with(Card { pictures: [gold_line()] })
  expect ["Remove", "Earlier", "Later"].all(label => tab.is_disabled(label))
  tab.click("Copy")
  tab.click("Eraser")
  drag_through(tab, [(0, 600)])
  expect strip(tab) == "gE" and not is_lit(tab, 100, 600)
  for _ in 0..3 { tab.click("Add") }
  expect strip(tab) == "geeeE" and tab.is_disabled("Add") and tab.is_disabled("Copy")
  expect tab.is_disabled("Clear the sky") and tab.is_enabled("Send")
  tab.click("Launch")
  expect timeline(tab) == ["-500", "650"]
  tab.click("Go to zero")
  expect is_lit(tab, 0, 600)
  tab.click("Keep drawing")
  tab.click("Picture 1")
  expect has_lines(tab, 1) and is_lit(tab, 100, 600)
}

test "a show whose pictures are all empty can't be launched or sent" {
  tab = open_empty_sky()
  tab.click("Add")
  tab.press("l")
  expect tab.is_disabled("Launch") and tab.is_disabled("Send")
}

test "moving a picture past its own copy is still a step" {
  tab = open_with(Card { pictures: [gold_line(), gold_line()] })
  tab.click("Later")
  tab.click("Undo")
  expect strip(tab) == "Gg" and tab.is_disabled("Undo")
}

test "an example replaces the current picture alone" {
  tab = open_three()
  tab.click("Picture 2")
  tab.click("Examples")
  tab.click("Spiky durian")
  tab.click("Replace")
  pictures = saved_card(tab).pictures
  expect has_lines(tab, 52) and pictures[0] == gold_line() and pictures[2] == blue_dot()
}

test "an example asks again if another tab has taken away the picture that it asked about" {
  tab = open_three()
  tab.click("Examples")
  tab.click("Spiky durian")
  store_card(tab, Card { pictures: [red_line(), blue_dot()] })
  wait(200ms)
  tab.click("Replace")
  tab.click("Cancel")
  expect strip(tab) == "Rb"
}

test "a line under the pen is finished in the picture where it began" {
  set_time_limit(120s)
  (control, key, expected) = each(
    ("Picture 2", "right", "rgB"),
    ("Add", "enter", "rgEb"),
    ("Copy", "enter", "rgGb"),
    ("Earlier", "enter", "Grb"),
    ("Later", "enter", "rbG"),
    ("Remove", "enter", "rB"),
  )

  tab = open_with(Card { pictures: [red_line(), Drawing(), blue_dot()] })
  tab.click("Picture 2")
  point_at(tab, -140, 600)
  tab.pointer_down()
  point_at(tab, 140, 600)
  tab.press_in(control, key)
  point_at(tab, 140, 300)
  tab.pointer_up()
  expect strip(tab) == expected
  if control != "Picture 2" { tab.click("Undo") }
  expect saved_card(tab).pictures == [red_line(), gold_line(), blue_dot()]
}

test "the strip works by touch and by keyboard" {
  tab = open_three()
  tab.tap("Picture 3")
  tab.tap("Earlier")
  expect strip(tab) == "gBr"
  tab.press_in("Send", "tab")
  for key in ["left", "tab", "enter", "space"] { tab.press(key) }
  expect strip(tab) == "geEbr" and tab.is_disabled("Add")

  // The keys go on working from a button that has just been disabled.
  for key in ["tab", "enter"] { tab.press(key) }
  expect strip(tab) == "geBr"
}

test "in any window, the strip is in view, and clear of the other controls and of any line" {
  set_time_limit(120s)
  tab = open_with(Card { pictures: List.filled(5, Drawing()) })
  for (width, height) in [
    (320, 568), (390, 844), (568, 320), (660, 800), (661, 375), (760, 1024), (901, 600),
    (1121, 700),
  ] {
    tab.resize(width, height)
    wait(200ms)
    box = tab.bounding_box(css(".strip"))
    expect 0.0 <= box.x <= F64(width) - box.width
      and not tab.overflows_horizontally(css(".top-bar"))
    expect tab.bounding_boxes(css(".top-bar > button")).all(button => not button.overlaps(box))

    // This line is dragged right over the strip.
    tab.point_at(sky(), 100.0, 150.0)
    tab.pointer_down()
    tab.point_at(sky(), 100.0, 1.0)
    tab.pointer_up()
    wait(200ms)
    highest =
      List.filled_by(150, y => F64(y)).first_where(y => tab.color_at(sky(), 100.0, y).r > 110)
    expect highest is some(y) and box.y + box.height < y < box.y + box.height + 24.0
    tab.click("Undo")
  }
}

test "tabs share every picture, and each keeps to its own current one" {
  set_time_limit(120s)
  first = open_three()
  second = open_page()
  first.click("Picture 2")
  second.click("Add")
  wait(200ms)
  expect strip(first) == "geRb" and strip(second) == "gErb"

  // Both draw at once, in different pictures.
  first.click("Red")
  point_at(first, 300, 300)
  first.pointer_down()
  point_at(first, 400, 300)
  drag_through(second, [(-140, 600), (140, 600)])
  wait(200ms)
  first.pointer_up()
  wait(200ms)
  expect saved_card(second).pictures.map(it => Int(it.strokes.size)) == [1, 1, 2, 1]
  expect strip(second) == "gGrb" and second.is_disabled("Undo")
}

test "a line is dropped, and lands in no other picture, if another tab removes its own" {
  tab = open_three()
  tab.click("Picture 3")
  point_at(tab, 300, 300)
  tab.pointer_down()
  point_at(tab, 400, 300)
  card = Card { pictures: [gold_line(), red_line()] }
  store_card(tab, card)
  wait(200ms)
  tab.pointer_up()
  expect strip(tab) == "gR" and saved_card(tab) == card
}
