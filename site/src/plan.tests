import test_tabs { BoundingBox, BrowserTab, css, role, wait }
import ./art/examples { Example }
import ./page {
  ask_for_rockets, column, drag_through, is_lit, open_empty_sky, open_page, open_with, saved_card,
  sky, store_card, timeline, totals,
}
import ./rules/camera { Camera }
import ./rules/card { Card }
import ./rules/drawing { Drawing, Stroke }
import ./rules/settings { Settings }
import ./rules/sketches { drawing_of, gold_line, line, red_line }
import ./rules/volley { Volley }

with test_tabs

// A gold line of 41 dots, and a blue one of 11.
fn open_plan_of_two_lines() -> BrowserTab {
  tab = open_empty_sky()
  drag_through(tab, [(-140, 600), (140, 600)])
  tab.click("Blue")
  drag_through(tab, [(-335, 400), (-265, 400)])
  tab.click("Firing plan")
  tab
}

test "the plan lists each rocket, and its totals add up" {
  tab = open_plan_of_two_lines()
  expect totals(tab) == ["2 rockets", "52 sparks"]
  expect tab.has_text(css("dialog p"), "52 sparks in 2 rockets.")
  expect column(tab, 1) == ["1", "2"] and column(tab, 4) == ["−2.40 s", "−0.80 s"]
  tab.click("Sparks")
  expect column(tab, 2) == ["Blue", "Gold"] and column(tab, 3) == ["11", "41"]
}

test "a lower limit divides the same sparks among more rockets" {
  tab = open_plan_of_two_lines()
  tab.type(css("#limit"), "20")
  sparks = column(tab, 3).filter_map(cell => cell.to_int())
  expect sparks.size == 4 and sparks.sum() == 52 and sparks.all(size => size <= 20)
  expect totals(tab) == ["4 rockets", "52 sparks"]
}

test "the chosen countdown is the one that's counted" {
  tab = open_plan_of_two_lines()
  tab.click("10 seconds")
  expect column(tab, 4) == ["−3.40 s", "−0.90 s"]
  tab.press("escape")
  tab.click("Launch")
  expect tab.texts(role(:timer)) == ["10"]
}

test "the plan is for the current picture, and is timed from its own zero" {
  tab = open_with(Card { pictures: [Drawing(), gold_line(), red_line()] })
  expect totals(tab) == ["0 rockets", "0 sparks"]
  tab.click("Picture 2")
  tab.click("Firing plan")
  expect tab.attribute("6 seconds", "aria-pressed") == "true"
  tab.type(css("#limit"), "20")
  tab.click("10 seconds")
  tab.click("4 seconds")
  expect column(tab, 2) == ["Gold", "Gold", "Gold"]
  expect column(tab, 4) == ["−3.40 s", "−2.15 s", "−0.90 s"]
  tab.click("Close")
  tab.click("Picture 3")
  tab.click("Firing plan")
  expect tab.texts(css("#plan-title")) == ["Firing plan for picture 3"]
  expect totals(tab) == ["3 rockets", "41 sparks"]
  expect column(tab, 2) == ["Red", "Red", "Red"]
  expect column(tab, 4) == ["−1.60 s", "−1.20 s", "−0.80 s"]
  tab.click("Close")
  tab.click("Launch")
  expect timeline(tab) == ["-1000", "1050"]
}

// The middle of the sky moves left by half of the plan's width.
fn is_marked(tab: BrowserTab, x: Int, y: Int) -> Bool { is_lit(tab, x - 176, y) }

test "the sky marks each bursting point, and pointing at a row picks out its rocket" {
  tab = open_plan_of_two_lines()

  // The rockets burst 66 and 18 below their lines. This looks beside each one's number.
  expect is_marked(tab, 9, 534) and is_marked(tab, -291, 382)
  tab.hover(css("tbody tr", showing: "Blue"))
  expect not is_marked(tab, 9, 534) and is_marked(tab, -291, 382)
  expect not is_marked(tab, 140, 600) and is_marked(tab, -335, 400)
}

test "the sky numbers the bursting points of 60 rockets, but not of 61" {
  set_time_limit(120s)

  // The line has 61 dots, so nearly every rocket bursts on it. This looks just above each number.
  tab = open_with(Card { pictures: [drawing_of([line(:gold, [(-210, 600), (210, 600)])])] })
  for (rockets, is_numbered) in [(60, true), (61, false)] {
    ask_for_rockets(tab, "{rockets}")
    expect totals(tab) == ["{rockets} rockets", "61 sparks"]
    for x in -210..=210 by 14 { expect is_marked(tab, x, 609) == is_numbered }
  }
}

test "the keyboard can pick out a rocket too" {
  tab = open_plan_of_two_lines()
  tab.focus("Bursts")
  for _ in 0..3 {
    if is_marked(tab, 140, 600) { tab.press("tab") }
  }

  expect not is_marked(tab, 140, 600) and is_marked(tab, -335, 400)
}

test "Tab reaches every row of a long plan" {
  set_time_limit(120s)
  tab = open_page()
  tab.click("Firing plan")
  tab.type(css("#limit"), "20")
  rockets = Volley(Example.birthday.drawing(), Settings { limit: 20 }).rockets.size
  tab.focus("Bursts")
  for number in 1..=rockets {
    tab.press("tab")
    expect tab.texts(css("tr:focus td:first-child")) == ["{number}"]
  }
}

test "a rocket that was touched isn't still picked out once it's gone" {
  tab = open_plan_of_two_lines()
  tab.type(css("#limit"), "20")
  tab.tap(css("tbody tr:nth-child(4)"))
  tab.type(css("#limit"), "200")
  expect is_marked(tab, 140, 600) and is_marked(tab, -335, 400)
}

test "whatever divides the picture afresh, every rocket is shown again" {
  tab = open_plan_of_two_lines()
  tab.type(css("#limit"), "30")
  tab.tap(css("tbody tr", showing: "Blue"))
  expect not is_marked(tab, 140, 600)
  if each(some("20"), "200", none) is some(limit) {
    tab.type(css("#limit"), limit)
  } else {
    lines = [line(:red, [(-140, 600), (140, 600)]), line(:green, [(-335, 400), (-265, 400)])]
    card = Card { pictures: [drawing_of(lines)], settings: Settings { limit: 30 } }
    store_card(tab, card)
  }

  expect is_marked(tab, -140, 600) and is_marked(tab, 140, 600) and is_marked(tab, -335, 400)
}

test "an empty sky has an empty plan" {
  tab = open_empty_sky()
  tab.click("Firing plan")
  expect tab.is_visible("Draw something, and its rockets appear here.")
}

test "no column of the plan is cut off" {
  tab = open_plan_of_two_lines()
  expect not tab.overflows_horizontally(css(".rocket-table"))
}

// Each of the line's spots has to be lit, at a pixel that the plan doesn't cover.
fn expect_beside_plan(tab: BrowserTab, stroke: Stroke) {
  wait(500ms)
  canvas = tab.bounding_box(sky())
  (width, height) = (canvas.width.to_int_clamped(), canvas.height.to_int_clamped())
  camera = Camera(width, height, [drawing_of([stroke])])
  for spot in stroke.spots {
    pixel = camera.to_screen(spot.point())
    box = BoundingBox { x: pixel.x, y: pixel.y, width: 1.0, height: 1.0 }
    expect tab.color_at(sky(), pixel.x, pixel.y).r > 100
    expect not tab.bounding_box(role(:dialog)).overlaps(box)
  }
}

test "the plan doesn't hide a line on the right of the sky" {
  tab = open_empty_sky()
  drag_through(tab, [(400, 600), (600, 600)])
  tab.click("Firing plan")
  expect_beside_plan(tab, line(:gold, [(400, 600), (600, 600)]))
}

test "in any window, the corners of the picture are in view beside the plan" {
  set_time_limit(120s)
  corners = [(-680, 130), (-680, 790), (680, 790), (680, 130)]
  tab = open_empty_sky()
  drag_through(tab, corners)
  tab.click("Firing plan")
  for (width, height) in [
    (1920, 1080), (1024, 768), (667, 375), (700, 700), (768, 1024), (390, 664),
  ] {
    tab.resize(width, height)
    expect_beside_plan(tab, line(:gold, corners))
  }
}

test "the diagram follows the number of rockets, and forgets which one was picked out" {
  tab = open_plan_of_two_lines()
  ask_for_rockets(tab, "3")
  tab.tap(css("tbody tr", showing: "Blue"))
  expect not is_marked(tab, 140, 600) and not is_marked(tab, 9, 534)
  store_card(tab, Card { ..saved_card(tab), settings: Settings {} })
  expect is_marked(tab, 140, 600) and is_marked(tab, 9, 534)
  ask_for_rockets(tab, "3")
  expect is_marked(tab, 140, 600) and not is_marked(tab, 9, 534)
}
