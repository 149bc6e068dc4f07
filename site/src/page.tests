// Helpers for the page tests. They use a window in which one unit of the sky is one pixel.
import json
import test_tabs { BoundingBox, BrowserTab, TestColor, css, open_blank_tab, wait }
import ./rules/card { Card }
import ./rules/drawing { Spot }
import ./rules/vector { Vector }
import ./rules/volley { Volley }

pub fn sky() -> Text { css("#sky") }

pub fn open_page(address: Str = "/", browser: Str = "tab") -> BrowserTab {
  tab = open_blank_tab(browser: browser)
  tab.resize(1400, 1033)
  tab.set_frame_rate(10)
  tab.visit(address)
  tab
}

pub fn open_empty_sky() -> BrowserTab {
  tab = open_page()
  tab.click("Clear the sky")
  tab
}

pub fn open_with(card: Card) -> BrowserTab {
  tab = open_page()
  store_card(tab, card)
  tab.reload()
  tab
}

pub fn stored_text(card: Card) -> Text { json.encode(card.encode()) }

// The page hears this as another tab's save.
pub fn store_card(tab: BrowserTab, card: Card) { tab.store(:unsent, "card", stored_text(card)) }

pub fn saved_card(tab: BrowserTab) -> Card {
  text = json.decode<Text>(tab.stored(:unsent, "card") else panic("nothing is saved"))
  Card.decode(text) else panic("what's saved isn't a card")
}

// The card's part of the link that Send is showing.
pub fn link_code(tab: BrowserTab) -> Text {
  tab.value(css("#link")).cut_text("/#show=").1 else panic("it isn't a show's link")
}

pub fn link_address(code: Str) -> Text { "/#show={code}" }

pub fn light_fuse(card: Card) -> BrowserTab {
  tab = open_page(link_address(card.encode()), browser: "friend")
  tab.click("Light the fuse")
  tab
}

// Opens the plan if it's closed, and leaves it open.
pub fn ask_for_rockets(tab: BrowserTab, text: Str) {
  if tab.count(css("dialog.plan")) == 0 { tab.click("Firing plan") }
  tab.type("Rockets for each picture", text)
  tab.press("enter")
}

pub fn totals(tab: BrowserTab) -> List<Text> { tab.texts(css(".totals > *")) }

// The cells in one column of the firing plan. The first column is number 1.
pub fn column(tab: BrowserTab, number: Int) -> List<Text> {
  tab.texts(css("tbody td:nth-child({number})"))
}

pub fn is_inside(box: BoundingBox, outer: BoundingBox) -> Bool {
  outer.x <= box.x <= outer.x + outer.width - box.width
    and outer.y <= box.y <= outer.y + outer.height - box.height
}

pub fn clock(tab: BrowserTab) -> Text { tab.texts(css(".clock"))[0] }

// The first and the last moments of the timeline, in hundredths of a second.
pub fn timeline(tab: BrowserTab) -> List<Text> {
  ["min", "max"].filter_map(name => tab.attribute("Time", name))
}

pub fn point_at(tab: BrowserTab, x: Int, y: Int) { tab.point_at(sky(), F64(700 + x), F64(868 - y)) }

pub fn drag_through(tab: BrowserTab, places: [(Int, Int)]) {
  for i, (x, y) in places {
    point_at(tab, x, y)
    if i == 0 { tab.pointer_down() }
  }

  tab.pointer_up()
}

pub fn color_at(tab: BrowserTab, x: Int, y: Int) -> TestColor {
  tab.color_at(sky(), F64(700 + x), F64(868 - y))
}

// From 0 to 255. The night is under 100, and the middle of a spark is over 240.
fn brightness(color: TestColor) -> Int { max(color.r, max(color.g, color.b)) }

pub fn shines(color: TestColor) -> Bool { brightness(color) > 200 }

// Whether something shines at this place, once the page has had time to paint.
pub fn is_lit(tab: BrowserTab, x: Int, y: Int) -> Bool {
  wait(200ms)
  shines(color_at(tab, x, y))
}

pub fn has_lines(tab: BrowserTab, count: Int) -> Bool {
  tab.name_of(sky()) == "The night sky, with {count} {if count == 1 { "line" } else { "lines" }}"
}

// Stops the show at a moment that's given in hundredths of a second, and returns it in seconds.
pub fn stop_at(tab: BrowserTab, hundredths: Int) -> F64 {
  tab.type("Time", "{hundredths}")
  wait(200ms)
  F64(hundredths) / 100.0
}

// Chromium encodes the picture in real time, which one long wait on the test's clock would skip.
pub fn save_picture(tab: BrowserTab) {
  count = tab.downloads().size + 1
  tab.click("Save the picture at zero")
  var looks = 0
  while tab.downloads().size < count and looks < 5000 {
    wait(20ms)
    looks += 1
  }

  expect tab.downloads().size == count
}

pub fn brightness_at(tab: BrowserTab, point: Vector) -> Int {
  spot = Spot.nearest(point)
  brightness(color_at(tab, spot.x, spot.y))
}

// Stops the page's show, and looks for each of this volley's sparks where its flight has carried
// it. The time is from the picture's own `zero`, which is in hundredths too.
pub fn expect_sparks_of(volley: Volley, tab: BrowserTab, hundredths: Int, zero: Int = 0) {
  time = stop_at(tab, zero + hundredths) - F64(zero) / 100.0
  sparks = volley.rockets.filter(it => it.cue.burst < time).flat_map(it => it.sparks)
  expect sparks.size > 0
  for spark in sparks { expect brightness_at(tab, spark.flight.position(time)) > 240 }
}
