// Tells double clicks that begin on a control from quick presses that are meant for the sky.
import test_tabs { BrowserTab, css, wait }
import ./page { has_lines, open_empty_sky, open_page, point_at, saved_card }
import ./rules/sketches { drawing_of, line }
import ./rules/vector { Vector }

with test_tabs

type Pointer = mouse | finger

const dud_link = "/#show=AAAA"

fn middle_of(tab: BrowserTab, control: Str) -> Vector {
  box = tab.bounding_box(control)
  Vector { x: box.x + box.width / 2.0, y: box.y + box.height / 2.0 }
}

// Presses whatever is at this pixel of the window.
fn press_at(tab: BrowserTab, pixel: Vector, pointer: Pointer = :mouse) {
  target = css(if tab.count(css("dialog")) > 0 { "dialog" } else { "html" })
  box = tab.bounding_box(target)
  (x, y) = (pixel.x - box.x, pixel.y - box.y)
  if pointer == :finger {
    tab.finger_down(target, x, y)
    tab.finger_up()
  } else {
    tab.point_at(target, x, y)
    tab.pointer_down()
    tab.pointer_up()
  }
}

fn press_twice(tab: BrowserTab, control: Str, pointer: Pointer = :mouse) {
  pixel = middle_of(tab, control)
  press_at(tab, pixel, pointer: pointer)
  wait(150ms)
  press_at(tab, pixel, pointer: pointer)
}

fn is_the_durian(tab: BrowserTab) -> Bool {
  has_lines(tab, 52) and tab.texts(css(".totals > *")) == ["11 rockets", "853 sparks"]
}

test "a double click on an example opens it, and adds nothing" {
  tab = open_page()
  tab.resize(1366, 657)
  tab.click(each("Pen", "Stamps"))
  tab.click("Examples")
  press_twice(tab, "Spiky durian")
  expect is_the_durian(tab)
  tab.reload()
  expect is_the_durian(tab)
}

test "a double click or tap on Close in Send leaves no dot" {
  (width, height, pointer) = each((1366, 657, Pointer.mouse), (390, 844, Pointer.finger))
  tab = open_page()
  tab.resize(width, height)
  tab.click("Send")
  press_twice(tab, "Close", pointer: pointer)
  expect tab.count(css("dialog")) == 0 and has_lines(tab, 38)
}

test "a double click on a dud link's button leaves no dot" {
  tab = open_page(dud_link)
  tab.resize(1366, 657)
  press_twice(tab, "Make your own")
  expect has_lines(tab, 38)
}

test "quick presses that are meant for the sky all count" {
  tab = open_empty_sky()
  tab.click("Red")
  for x in [0, 30] {
    wait(150ms)
    point_at(tab, x, 600)
    tab.pointer_down()
    tab.pointer_up()
  }

  expect saved_card(tab).pictures == [drawing_of([line(:red, [(0, 600)]), line(:red, [(30, 600)])])]
  tab.click("Send")
  pixel = middle_of(tab, "Close")
  press_at(tab, pixel)
  wait(1s)
  press_at(tab, pixel)
  expect has_lines(tab, 3)
}
