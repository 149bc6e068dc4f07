import codec
import cursor
import test_tabs { BrowserTab, css, role, wait }
import ./page {
  ask_for_rockets, clock, drag_through, expect_sparks_of, has_lines, is_lit, link_address,
  link_code, open_empty_sky, open_page, open_with, saved_card, sky, timeline,
}
import ./rules/card { Card }
import ./rules/drawing { Drawing }
import ./rules/settings { Settings }
import ./rules/sketches { blue_dot, drawing_of, gold_line, largest_scribble, line }
import ./rules/volley { Volley }

with test_tabs

// Sends one line, with a countdown of three, and returns the link's address within the site.
fn send_a_line() -> Text {
  tab = open_empty_sky()
  drag_through(tab, [(-570, 600), (-430, 600)])
  tab.click("Firing plan")
  tab.click("3 seconds")
  tab.click("Close")
  link_address(send(tab))
}

// Copies the link with a message, and returns its code.
fn send(tab: BrowserTab) -> Text {
  tab.click("Send")
  tab.type(css("#message"), "Joyeux anniversaire, Zoë <3")
  tab.click("Copy link")
  expect tab.is_visible("Copied. Paste it in a message.")
  expect tab.copied() == tab.value(css("#link"))
  link_code(tab)
}

fn message(tab: BrowserTab) -> Text { tab.texts(css(".message span")).join("") }

test "a friend gets the same show, and the picture and the message are a surprise" {
  tab = open_page(send_a_line(), browser: "friend")
  expect tab.is_visible("Keep your eyes on the sky for 3 seconds.")
  expect not is_lit(tab, -500, 600)
  tab.click("Light the fuse")
  expect tab.texts(role(:timer)) == ["3"] and message(tab) == ""
  tab.type("Time", "-5")
  expect message(tab) == ""
  tab.click("Go to zero")
  expect is_lit(tab, -500, 600) and message(tab) == "Joyeux anniversaire, Zoë <3"
}

test "the sender's show and the friend's both keep to the chosen limit" {
  set_time_limit(120s)

  // The line has 51 dots. The usual limit would put them all in one rocket.
  (limit, rockets) = each((20, 3), (30, 2))
  path = [(-175, 600), (175, 600)]
  volley = Volley(drawing_of([line(:gold, path)]), Settings { limit })
  expect volley.rockets.size == rockets

  sender = open_empty_sky()
  drag_through(sender, path)
  sender.click("Firing plan")
  sender.type(css("#limit"), "{limit}")
  sender.click("Close")
  sender.click("Launch")
  expect_sparks_of(volley, sender, -50)
  sender.click("Keep drawing")

  friend = open_page(link_address(send(sender)), browser: "friend")
  friend.click("Light the fuse")
  expect_sparks_of(volley, friend, -50)
}

fn expect_line_and_then_dot(tab: BrowserTab) {
  expect timeline(tab) == ["-300", "1450"]
  tab.click("Go to zero 1")
  expect clock(tab) == "0.00 s" and is_lit(tab, 140, 600) and not is_lit(tab, -200, 700)
  tab.click("Go to zero 2")
  expect clock(tab) == "+8.00 s" and is_lit(tab, -200, 700) and not is_lit(tab, 140, 600)
}

test "empty pictures and the gap outlast a reload, and the link has the rest, in order" {
  set_time_limit(120s)
  tab = open_with(Card { pictures: [Drawing(), gold_line(), Drawing(), blue_dot()] })
  for step in ["Firing plan", "3 seconds", "8 seconds"] { tab.click(step) }
  tab.reload()
  tab.click("Firing plan")
  expect tab.count(role(:tab)) == 4 and tab.attribute("8 seconds", "aria-pressed") == "true"
  tab.click("Close")
  tab.click("Launch")
  expect_line_and_then_dot(tab)
  tab.click("Keep drawing")

  code = send(tab)
  expect Card.decode(code)?.pictures == [gold_line(), blue_dot()]
  for size in 0..code.size { expect Card.decode(code.first_bytes(size)) is none }
  friend = open_page(link_address(code), browser: "friend")
  friend.click("Light the fuse")
  expect_line_and_then_dot(friend)
}

test "an empty picture changes neither the link nor the message's label, until it's drawn in" {
  tab = open_empty_sky()
  drag_through(tab, [(-140, 600), (140, 600)])
  ask_for_rockets(tab, "3")
  for step in ["Close", "Send"] { tab.click(step) }
  tab.type("A message to appear at zero", "Hi")
  expect link_code(tab) == "A1oBAQEDAkhpAQAClwKwCbAEAA"
  for step in ["Close", "Add", "Send"] { tab.click(step) }
  expect link_code(tab) == "A1oBAQEDAkhpAQAClwKwCbAEAA"
  expect tab.value("A message to appear at zero") == "Hi"
  tab.click("Close")
  drag_through(tab, [(-300, 300)])
  tab.click("Send")
  expect tab.value("A message to appear at the last zero") == "Hi"
}

test "five full pictures each say so, and can be launched, reloaded and sent" {
  set_time_limit(240s)
  strokes = largest_scribble().strokes
  card = Card { pictures: List.filled_by(5, i => drawing_of(strokes[i..] + strokes[..i])) }
  tab = open_with(card)
  tab.click("Stamps")
  warning = "The sky is full. Erase something to make room."
  for number in 1..=5 {
    tab.click("Picture {number}")
    expect not tab.is_visible(warning)
    tab.click("Place")
    expect tab.is_visible(warning)
    wait(20s)
  }

  tab.click("Launch")
  expect timeline(tab) == ["-500", "3050"]
  tab.reload()
  expect tab.count(role(:tab)) == 5 and saved_card(tab) == card

  code = send(tab)
  expect Card.decode(code)?.pictures == card.pictures
  friend = open_page(link_address(code), browser: "friend")
  friend.click("Light the fuse")
  expect timeline(friend) == ["-500", "3050"]
}

test "opening a link leaves the friend's own picture alone" {
  link = send_a_line()
  tab = open_page(browser: "friend")
  tab.click("Clear the sky")
  drag_through(tab, [(0, 300), (100, 300)])
  tab.visit(link)
  drag_through(tab, [(-600, -50), (-500, 200)])
  tab.click("Light the fuse")
  tab.click("Make your own")
  expect has_lines(tab, 1) and is_lit(tab, 50, 300)

  // Going back in the middle of their own show returns to the gift.
  tab.click("Launch")
  tab.back()
  expect tab.is_visible("Light the fuse") and tab.count(role(:timer)) == 0
}

test "a link that was cut short says so" {
  link = send_a_line()
  tab = open_page(link.first_bytes(link.size - 4), browser: "friend")
  expect tab.is_visible("This one's a dud")
  tab.click("Make your own")
  expect tab.is_enabled("Launch")
}

test "a link whose only picture is empty is a dud" {
  expect open_page("/#show=AVoBAAA").is_visible("This one's a dud")
}

// A link of the first version, which has the gold line under a message of this many letters.
fn handmade_link(letters: Int) -> Text {
  var bytes: List<u8> = [1, 90, 1]
  cursor.put_length_prefixed(edit bytes, "a".repeat(letters))
  bytes.extend([1, 0, 2, 0x97, 2, 0xb0, 9, 0xb0, 4, 0])
  link_address(codec.base64_url(bytes))
}

test "a link that's made by hand can have a message of 400 bytes, and no more" {
  tab = open_page(handmade_link(400))
  for step in ["Light the fuse", "Go to zero"] { tab.click(step) }
  expect is_lit(tab, 140, 600) and message(tab) == "a".repeat(400)
  expect open_page(handmade_link(401)).is_visible("This one's a dud")
}

test "an empty sky can't be sent" { expect open_empty_sky().is_disabled("Send") }

test "a wide picture is all in view on a friend's phone" {
  tab = open_page(send_a_line(), browser: "friend")
  tab.resize(390, 800)
  tab.click("Light the fuse")
  tab.click("Go to zero")
  wait(200ms)

  // The line's far end, at -570, is brought to the margin of 12. That makes the scale 0.321.
  expect tab.color_at(sky(), 12.0, 439.0).r > 200 and tab.color_at(sky(), 56.0, 439.0).r > 200
}
