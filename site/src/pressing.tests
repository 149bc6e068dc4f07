// Tells double clicks that begin on a control from quick presses that are meant for the sky.
import test_tabs { BrowserTab, css, wait }
import ./page {
  has_lines, open_empty_sky, open_page, open_with, point_at, saved_card, sky, store_card, totals,
}
import ./rules/card { Card }
import ./rules/drawing { Drawing }
import ./rules/sketches { blue_dot, drawing_of, gold_line, line, red_line }
import ./rules/vector { Vector }

with test_tabs

type Pointer = mouse | finger

const dud_link = "/#show=AAAA"

fn middle_of(tab: BrowserTab, control: Str) -> Vector {
  box = tab.bounding_box(control)
  Vector { x: box.x + box.width / 2.0, y: box.y + box.height / 2.0 }
}

// Presses whatever is at this pixel of the window.
fn press_at(tab: BrowserTab, pixel: Vector, pointer: Pointer = :mouse) {
  target = css(if tab.count(css("dialog")) > 0 { "dialog" } else { "html" })
  box = tab.bounding_box(target)
  (x, y) = (pixel.x - box.x, pixel.y - box.y)
  if pointer == :finger {
    tab.finger_down(target, x, y)
    tab.finger_up()
  } else {
    tab.point_at(target, x, y)
    tab.pointer_down()
    tab.pointer_up()
  }
}

fn press_twice(tab: BrowserTab, control: Str, pointer: Pointer = :mouse) {
  pixel = middle_of(tab, control)
  press_at(tab, pixel, pointer: pointer)
  wait(150ms)
  press_at(tab, pixel, pointer: pointer)
}

fn is_the_durian(tab: BrowserTab) -> Bool {
  has_lines(tab, 52) and totals(tab) == ["11 rockets", "853 sparks"]
}

test "a double click on an example opens it, and adds nothing" {
  tab = open_page()
  tab.resize(1366, 657)
  tab.click(each("Pen", "Stamps"))
  tab.click("Examples")
  press_twice(tab, "Spiky durian")
  expect is_the_durian(tab)
  tab.reload()
  expect is_the_durian(tab)
}

test "a double click or tap on Close in Send leaves no dot" {
  (width, height, pointer) = each((1366, 657, Pointer.mouse), (390, 844, Pointer.finger))
  tab = open_page()
  tab.resize(width, height)
  tab.click("Send")
  press_twice(tab, "Close", pointer: pointer)
  expect tab.count(css("dialog")) == 0 and has_lines(tab, 38)
}

test "a double click on a dud link's button leaves no dot" {
  tab = open_page(dud_link)
  tab.resize(1366, 657)
  press_twice(tab, "Make your own")
  expect has_lines(tab, 38)
}

test "quick presses that are meant for the sky all count" {
  tab = open_empty_sky()
  tab.click("Red")
  for x in [0, 30] {
    wait(150ms)
    point_at(tab, x, 600)
    tab.pointer_down()
    tab.pointer_up()
  }

  expect saved_card(tab).pictures == [drawing_of([line(:red, [(0, 600)]), line(:red, [(30, 600)])])]
  tab.click("Send")
  pixel = middle_of(tab, "Close")
  press_at(tab, pixel)
  wait(1s)
  press_at(tab, pixel)
  expect has_lines(tab, 3)
}

test "a double click outside a dialog closes it, and leaves no dot" {
  tab = open_page()
  tab.click(each("Send", "How it works", "Firing plan"))
  for _ in 0..2 {
    press_at(tab, Vector { x: 100.0, y: 400.0 })
    wait(150ms)
  }

  expect tab.count(css("dialog")) == 0 and has_lines(tab, 38)
}

test "only a press that's both soon after one on a control and near it is ignored" {
  (pause, pixels, lines) = each((450ms, 20.0, 38), (150ms, 30.0, 39), (700ms, 0.0, 39))
  tab = open_page()
  tab.click("Send")
  pixel = middle_of(tab, "Close")
  tab.hover("Close")
  tab.pointer_down()
  wait(1s)
  tab.pointer_up()
  wait(pause)
  press_at(tab, pixel + Vector { x: pixels })
  expect has_lines(tab, lines)
}

test "a double click on the sky draws twice, on Undo undoes twice, and places or removes once" {
  tab = open_with(Card { pictures: [Drawing(), red_line(), blue_dot()] })
  point_at(tab, 0, 600)
  tab.double_click(sky())
  expect has_lines(tab, 2)
  tab.double_click("Undo")
  expect has_lines(tab, 0)
  tab.click("Stamps")
  tab.click("Star")
  tab.double_click("Place")
  expect has_lines(tab, 1)
  tab.double_click("Remove")
  expect saved_card(tab).pictures == [red_line(), blue_dot()]
}

// Each scene has the steps that lead to it, and the buttons that have the sky under them or beside
// them.
table Scene | steps: Str                   | buttons: Str {
  studio    | "Stamps"                     | ".tray > button, .main-panel > button"
  menu      | "Clear the sky, Examples"    | "[role=menuitem]"
  question  | "Stamps, Examples, New year" | "dialog button"
  sending   | "Stamps, Send"               | "dialog button"
  help      | "Eraser, How it works"       | "dialog button"
  plan      | "Stamps, Firing plan"        | "dialog > header button"
  show      | "Stamps, Launch"             | ".extras > :last-child"
}

fn go_to(scene: Scene, tab: BrowserTab, card: Card) {
  store_card(tab, card)
  tab.reload()
  for step in scene.steps.split_text(", ") { tab.click(step) }
}

test "the second press of a double click changes no picture, whatever it lands on" {
  set_time_limit(240s)
  scene = each(Scene.all)
  (width, height, pointer) = each((320, 568, Pointer.finger), (667, 375, Pointer.mouse))
  card = Card { pictures: [gold_line(), red_line(), blue_dot()] }
  tab = open_with(card)
  tab.resize(width, height)
  go_to(scene, tab, card)
  for box in tab.bounding_boxes(css(scene.buttons)) {
    go_to(scene, tab, card)
    pixel = Vector { x: box.x + box.width / 2.0, y: box.y + 6.0 }
    press_at(tab, pixel, pointer: pointer)
    wait(150ms)
    after_one = saved_card(tab).pictures

    // The hand slips, which may take it off a button that's still there.
    press_at(tab, pixel + Vector { y: -14.0 }, pointer: pointer)
    expect saved_card(tab).pictures == after_one
  }
}
