import test_tabs { css, wait }
import ./art/examples { Example }
import ./rules/card { Card }
import ./rules/settings { Settings }
import ./rules/sketches { blue_dot, gold_line, red_line }
import ./page {
  drag_through, has_lines, is_lit, open_empty_sky, open_page, open_with, saved_card, sky,
  store_card, stored_text, totals,
}

with test_tabs

// As a later version of the page might save it.
const later_card = `"BCgCAAEoAAA"`

// `screen` writes a button as [Send], [Pen, on] or [Firing plan: 1 rocket].
const label_end = ascii_set("],:")

test "the picture and its settings are there after a reload" {
  tab = open_empty_sky()
  drag_through(tab, [(-140, 600), (140, 600)])
  drag_through(tab, [(0, 300)])
  tab.click("Undo")
  tab.reload()
  expect has_lines(tab, 1) and is_lit(tab, 100, 600)
  tab.click("Firing plan")
  tab.type(css("#limit"), "20")
  tab.reload()
  expect totals(tab) == ["3 rockets", "41 sparks"]
}

test "the picture is kept where a browser that's killed can't lose it" {
  tab = open_empty_sky()
  drag_through(tab, [(-140, 600), (140, 600)])
  expect tab.stored(:unsent, "card") == stored_text(Card { pictures: [gold_line()] })
}

test "a picture that the first version saved is opened, until another has been saved" {
  tab = open_page()
  tab.store(:local, "card", `"ASgCAkhpAQQCCZADFAE"`)
  tab.reload()
  expect has_lines(tab, 1) and is_lit(tab, 0, 200)
  tab.click("Clear the sky")
  tab.reload()
  expect has_lines(tab, 0)
}

test "looking at an example doesn't cost someone their own picture" {
  tab = open_empty_sky()
  drag_through(tab, [(-140, 600), (140, 600)])
  tab.click("Examples")
  tab.click("Spiky durian")
  tab.reload()
  expect has_lines(tab, 1)
}

test "no button or menu item but Undo, Remove and the bin takes someone's picture without asking" {
  set_time_limit(240s)
  card = Card { pictures: [red_line(), gold_line(), blue_dot()] }
  tab = open_with(card)
  tab.click("Picture 2")
  buttons = tab.screen().split('[').list()[1..].map(rest => rest[..rest.find_in(label_end) else 0])
  expect buttons.has("Send") and buttons.has("Launch")
  items = Example.all.map(example => example.label)
  for label in buttons + items {
    if label is "Undo" | "Redo" | "Remove" | "Clear the sky" { continue }
    if items.has(label) { tab.click("Examples") }
    tab.click(label)
    tab.reload()
    expect has_lines(tab, 1) and card.pictures.all(it => saved_card(tab).pictures.has(it))
    store_card(tab, card)
    tab.click("Picture 2")
  }
}

test "two tabs share one picture, and Undo in one can't erase the other's work" {
  first = open_empty_sky()
  second = open_page()
  drag_through(first, [(-140, 600), (140, 600)])
  drag_through(second, [(-140, 400), (140, 400)])
  expect is_lit(first, 0, 400) and has_lines(first, 2) and first.is_disabled("Undo")
}

test "a show stays in view when another tab changes the picture" {
  first = open_empty_sky()
  drag_through(first, [(-570, 600), (-430, 600)])
  second = open_page()
  first.resize(390, 800)
  first.click("Launch")
  first.click("Go to zero")
  second.click("Clear the sky")
  wait(200ms)

  // The line's far end, at -570, is at the margin of 12.
  expect first.color_at(sky(), 12.0, 439.0).r > 200 and first.color_at(sky(), 56.0, 439.0).r > 200
}

test "a show keeps its message when another tab changes it, until it's launched again" {
  first = open_page()
  first.click("Send")
  first.type(css("#message"), "One")
  for step in ["Close", "Launch", "Go to zero"] { first.click(step) }
  second = open_page()
  second.click("Send")
  second.type(css("#message"), "Two")
  wait(200ms)
  expect first.texts(css(".message")) == ["One"]
  for step in ["Keep drawing", "Launch", "Go to zero"] { first.click(step) }
  expect first.texts(css(".message")) == ["Two"]
}

test "drawing goes on when the browser won't save" {
  tab = open_empty_sky()
  tab.set_storage_full(true)
  drag_through(tab, [(-140, 600), (140, 600)])
  drag_through(tab, [(-140, 400), (140, 400)])
  expect has_lines(tab, 2)
}

test "a saved picture that can't be read gives way to the cake" {
  tab = open_page()
  tab.store(:unsent, "card", "\"nonsense\"")
  tab.reload()
  expect has_lines(tab, 38)
}

test "a saved picture that can't be read isn't destroyed by the next save" {
  tab = open_page()
  tab.store(:unsent, "card", later_card)
  tab.reload()
  tab.click("Clear the sky")
  expect tab.stored(:unsent, "card.unread") == later_card
}

test "Redo, the countdown and the message are each saved" {
  tab = open_empty_sky()
  drag_through(tab, [(-140, 600), (140, 600)])
  tab.click("Undo")
  tab.click("Redo")
  tab.reload()
  expect has_lines(tab, 1)
  tab.click("Firing plan")
  tab.click("10 seconds")
  tab.reload()
  tab.click("Send")
  tab.type(css("#message"), "Hooray")
  tab.reload()
  tab.click("Launch")
  expect tab.texts(css(".countdown")) == ["10"]
  tab.click("Go to zero")
  expect tab.texts(css(".message")) == ["Hooray"]
}

test "Undo still brings a picture back after another tab has changed the countdown" {
  first = open_empty_sky()
  drag_through(first, [(-140, 600), (140, 600)])
  first.click("Clear the sky")
  second = open_page()
  second.click("Firing plan")
  second.click("3 seconds")
  first.click("Undo")
  expect has_lines(first, 1)
  first.click("Launch")
  expect first.texts(css(".countdown")) == ["3"]
}

test "only another picture can take this tab's picture, or its Undo" {
  set_time_limit(120s)
  tab = open_empty_sky()
  drag_through(tab, [(-140, 600), (140, 600)])
  card = Card { pictures: [gold_line()] }
  same_picture = [
    Card { ..card, settings: Settings { limit: 20 } },
    Card { ..card, settings: Settings { countdown: :ten } },
    Card { ..card, settings: Settings { gap: :four } },
    Card { ..card, message: "Hooray" },
  ].map(it => some(stored_text(it)))

  no_picture: List<Text?> = [later_card, "\"nonsense\"", "not JSON", none]
  tab.store(:unsent, "card", each(same_picture + no_picture))
  wait(200ms)
  expect has_lines(tab, 1)
  tab.click("Undo")
  expect has_lines(tab, 0)
}
