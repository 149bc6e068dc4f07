// Asks for a number of rockets in the firing plan.
import test_tabs { BrowserTab, css, role, wait }
import ./page {
  ask_for_rockets, column, drag_through, expect_sparks_of, is_inside, link_address, link_code,
  open_page, open_with, saved_card, timeline, totals,
}
import ./rules/card { Card }
import ./rules/drawing { Drawing }
import ./rules/settings { Settings }
import ./rules/sketches { gold_line, red_line }
import ./rules/volley { Volley }

with test_tabs

const field = "Rockets for each picture"
const reason = "Use a whole number from 1 to 120."

fn note(tab: BrowserTab) -> Text { tab.texts(css("#rocket-count-note")).join("") }

fn code_to_send(tab: BrowserTab) -> Text {
  tab.click("Send")
  code = link_code(tab)
  tab.click("Close")
  code
}

test "the cake goes up in forty rockets, and emptying the field puts everything back" {
  set_time_limit(120s)
  tab = open_page()
  first_code = code_to_send(tab)
  tab.click("Firing plan")
  expect tab.value(field) == "" and totals(tab) == ["17 rockets", "1,072 sparks"]
  tab.type(field, "40")
  expect totals(tab)[0] == "17 rockets"
  tab.press("enter")
  expect totals(tab) == ["40 rockets", "1,072 sparks"] and note(tab) == ""

  // Only the rows that are in view are drawn.
  tab.resize(1400, 2400)
  wait(500ms)
  sparks = column(tab, 3).filter_map(cell => cell.to_int())
  expect sparks.size == 40 and sparks.sum() == 1072 and sparks.all(size => size >= 10)
  expect column(tab, 4)[0] == "−2.40 s" and column(tab, 4)[39] == "−0.80 s"
  tab.click("Close")
  tab.click("Launch")
  expect timeline(tab) == ["-500", "650"]
  tab.click("Keep drawing")
  ask_for_rockets(tab, "")
  tab.click("Close")
  expect totals(tab) == ["17 rockets", "1,072 sparks"] and code_to_send(tab) == first_code
}

// A link holds no plan, so a greeting that has been sent depends on each of these staying as it is.
test "the cake's sparks are shared among 16 rockets, or 20, as they always were" {
  tab = open_page()
  tab.resize(1400, 2400)
  ask_for_rockets(tab, "16")
  wait(500ms)
  expect column(tab, 3).join(" ") == "57 90 76 68 71 83 77 59 71 50 56 71 40 58 82 63"
  ask_for_rockets(tab, "20")
  wait(500ms)
  expect column(tab, 3).join(" ") == "36 60 37 65 54 41 71 48 41 42 41 80 59 50 55 71 60 40 58 63"
}

test "anything but a whole number from 1 to 120 is refused, with a reason" {
  set_time_limit(120s)
  tab = open_page()
  for text in ["0", "121", "2.5", "forty"] {
    ask_for_rockets(tab, "40")
    expect note(tab) == ""
    ask_for_rockets(tab, text)
    expect note(tab) == reason and tab.value(field) == "40" and totals(tab)[0] == "40 rockets"
    expect saved_card(tab).settings.rocket_count == 40
  }
}

// The sky is behind the plan's backdrop.
fn click_beside_plan(tab: BrowserTab) {
  tab.point_at(role(:dialog), -500.0, 300.0)
  tab.pointer_down()
  tab.pointer_up()
}

test "leaving the field enters the number, however it's left" {
  set_time_limit(120s)
  tab = open_with(Card { pictures: [gold_line()] })
  ways: List<Text> = ["Tab", "another setting", "Close", "the sky"]
  for i, way in ways {
    if tab.count(role(:dialog)) == 0 { tab.click("Firing plan") }
    tab.type(field, "{i + 2}")
    match way {
      "Tab" => tab.press("tab")
      "another setting" => tab.click("3 seconds")
      "Close" => tab.click("Close")
      else => click_beside_plan(tab)
    }

    expect totals(tab) == ["{i + 2} rockets", "41 sparks"]
  }

  expect saved_card(tab).settings == Settings { countdown: :three, rocket_count: 5 }
}

test "Escape closes the plan, and drops a number that wasn't entered" {
  tab = open_page()
  ask_for_rockets(tab, "40")
  tab.type(field, "4")
  tab.press("escape")
  tab.click("Firing plan")
  expect tab.value(field) == "40" and totals(tab)[0] == "40 rockets"
}

test "the number outlasts a reload, and two tabs share it" {
  set_time_limit(120s)
  first = open_page()
  ask_for_rockets(first, "120")
  first.reload()
  second = open_page()
  for tab in [first, second] {
    tab.click("Firing plan")
    expect tab.value(field) == "120" and totals(tab)[0] == "120 rockets"
  }

  // Each is in the middle of typing when the other's number arrives.
  first.type(field, "3")
  ask_for_rockets(second, "30")
  wait(200ms)
  expect first.value(field) == "30" and totals(first)[0] == "30 rockets"
  second.type(field, "5")
  ask_for_rockets(first, "")
  wait(200ms)
  expect second.value(field) == "" and totals(second)[0] == "17 rockets"
}

test "the number follows the drawing, and isn't a step for Undo" {
  tab = open_with(Card { pictures: [gold_line()] })
  ask_for_rockets(tab, "6")
  tab.click("Close")
  expect tab.is_disabled("Undo")
  tab.click("Red")
  drag_through(tab, [(0, 300), (0, 580)])
  expect totals(tab) == ["6 rockets", "82 sparks"]
  tab.click("Undo")
  expect totals(tab) == ["6 rockets", "41 sparks"]
  tab.click("Firing plan")
  expect tab.value(field) == "6"
}

test "the plan says why a picture can't have the number, for as long as that's so" {
  tab = open_with(Card { pictures: [gold_line()], settings: Settings { limit: 20 } })
  ask_for_rockets(tab, "2")
  expect totals(tab)[0] == "3 rockets" and tab.value(field) == "2"
  expect note(tab)
    == "This picture takes 3 rockets, since each carries nearby sparks of one color, up to 20."
  tab.type(css("#limit"), "30")
  expect totals(tab)[0] == "2 rockets" and note(tab) == ""
  ask_for_rockets(tab, "42")
  expect totals(tab)[0] == "41 rockets" and tab.value(field) == "42"
  expect note(tab) == "This picture has only 41 sparks, so it takes 41 rockets."
}

test "one number serves each picture, and the sender and a friend fire what the plan says" {
  set_time_limit(240s)
  settings = Settings { countdown: :ten, gap: :four }
  tab = open_with(Card { pictures: [gold_line(), Drawing(), red_line()], settings })
  ask_for_rockets(tab, "3")
  expect column(tab, 4) == ["−3.40 s", "−2.15 s", "−0.90 s"]
  for step in ["Close", "Picture 2", "Firing plan"] { tab.click(step) }
  expect totals(tab) == ["0 rockets", "0 sparks"] and note(tab) == ""
  for step in ["Close", "Picture 3", "Firing plan"] { tab.click(step) }
  expect column(tab, 4) == ["−1.60 s", "−1.20 s", "−0.80 s"]
  tab.click("Close")

  code = code_to_send(tab)
  for size in 0..code.size { expect Card.decode(code.first_bytes(size)) is none }
  tab.click("Launch")
  friend = open_page(link_address(code), browser: "friend")
  friend.click("Light the fuse")
  for watcher in [tab, friend] {
    expect_sparks_of(
      Volley(gold_line(), Settings { countdown: :ten, rocket_count: 3 }),
      watcher,
      -50,
    )
    later = Volley(red_line(), Settings { countdown: :three, rocket_count: 3 })
    expect_sparks_of(later, watcher, -50, zero: 400)
  }
}

test "an old link plays as it did, whatever the number in one's own field" {
  set_time_limit(120s)
  tab = open_page()
  ask_for_rockets(tab, "40")
  tab.click("Close")
  tab.visit("/#show=AhQAAAIAAQAClwKwCbAEAAEBAgDYBACwBA")
  tab.click("Light the fuse")
  for (drawing, zero) in [(gold_line(), 0), (red_line(), 400)] {
    volley = Volley(drawing, Settings { limit: 20, countdown: :three })
    expect volley.rockets.map(rocket => Int(rocket.sparks.size)) == [14, 14, 13]
    expect_sparks_of(volley, tab, -50, zero: zero)
  }

  tab.click("Make your own")
  tab.click("Firing plan")
  expect tab.value(field) == "40"
}

fn is_in_view(tab: BrowserTab, target: Str) -> Bool {
  is_inside(tab.bounding_box(target), tab.bounding_box(role(:dialog)))
}

// Turns the wheel over an element, a little at a time, until the target is in view.
fn scrolls_to(tab: BrowserTab, target: Str, over: Str, step: F64) -> Bool {
  for _ in 0..40 {
    if tab.count(target) == 1 and is_in_view(tab, target) { return true }
    tab.scroll_by(over, 0.0, step)
    wait(100ms)
  }

  false
}

test "on a phone, every setting, the reason and the last row can be reached" {
  set_time_limit(240s)
  (width, height) = each((320, 568), (667, 375))
  tab = open_page()
  ask_for_rockets(tab, "40")
  tab.click("Close")
  tab.resize(width, height)
  ask_for_rockets(tab, "forty")
  wait(500ms)
  expect note(tab) == reason and is_in_view(tab, css("#rocket-count-note"))
  tab.click("Close")
  tab.click("Firing plan")
  wait(500ms)
  (plan, rows) = (role(:dialog), css(".rocket-table"))
  for target in [css("#limit"), "10 seconds", "8 seconds", field, css("tbody tr:nth-child(3)")] {
    expect scrolls_to(tab, target, plan, 40.0)
  }

  expect scrolls_to(tab, css("tbody tr", showing: "−0.80 s"), rows, 150.0)
  expect not tab.overflows_horizontally(rows) and not tab.overflows_horizontally(plan)

  // The rows may fill the plan by now, so the way back has to lead through them.
  expect scrolls_to(tab, css("#limit"), rows, -150.0)
}

test "How it works mentions the field" {
  tab = open_page()
  tab.click("How it works")
  expect tab.has_text(role(:dialog), field)
}
