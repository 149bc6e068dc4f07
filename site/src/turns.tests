// Watches shows that have several pictures.
import test_tabs { BrowserTab, css, role, wait }
import ./art/examples { Example }
import ./page {
  brightness_at, clock, color_at, is_lit, light_fuse, link_address, open_page, save_picture, sky,
  stop_at, timeline,
}
import ./rules/card { Card }
import ./rules/drawing { Drawing }
import ./rules/sampling { sample }
import ./rules/settings { Gap, Settings }
import ./rules/show { Show }
import ./rules/sketches { blue_dot, blue_patch, drawing_of, gold_line, line, red_line }
import ./rules/volley { Volley }

with test_tabs

fn cake_and_two_lines() -> Card {
  Card { pictures: [Example.birthday.drawing(), gold_line(), red_line()], message: "Love, Sam" }
}

fn two_quick_lines() -> Card {
  settings = Settings { limit: 20, countdown: :ten, gap: :four }
  Card { pictures: [gold_line(), red_line()], settings }
}

fn shows_every_dot(tab: BrowserTab, drawing: Drawing) -> Bool {
  sample(drawing).all(dot => brightness_at(tab, dot.spot.point()) > 240)
}

test "the timeline covers the whole show, and each mark goes to its picture" {
  set_time_limit(120s)
  card = cake_and_two_lines()
  tab = light_fuse(card)
  expect timeline(tab) == ["-500", "1850"] and tab.count(css(".marks button")) == 3
  for turn, time in ["0.00 s", "+6.00 s", "+12.00 s"] {
    tab.click("Go to zero {turn + 1}")
    wait(200ms)
    expect clock(tab) == time and shows_every_dot(tab, card.pictures[turn])
  }
}

test "each later zero is counted from 3, and the message waits for the last" {
  tab = light_fuse(cake_and_two_lines())
  for (hundredths, seconds_left, message) in [
    (0, "", ""), (250, "", ""), (350, "3", ""), (600, "", ""), (1150, "1", ""), (1195, "1", ""),
    (1200, "", "Love, Sam"), (1850, "", "Love, Sam"),
  ] {
    _ = stop_at(tab, hundredths)
    expect tab.texts(role(:timer)) == [seconds_left] and tab.texts(css(".message")) == [message]
  }
}

test "at five frames a second, each zero is painted exactly, and then hangs" {
  set_time_limit(240s)
  card = cake_and_two_lines()
  tab = light_fuse(card)
  tab.set_frame_rate(5)
  for turn, time in ["0.00 s", "+6.00 s", "+12.00 s"] {
    var waited = 0ms
    while clock(tab) != time and waited < 10s {
      wait(100ms)
      waited += 100ms
    }

    expect clock(tab) == time and shows_every_dot(tab, card.pictures[turn])
    wait(500ms)
    expect clock(tab).starts_with("+{6 * turn}.0")
  }

  wait(9s)
  expect clock(tab) == "+18.50 s" and tab.is_visible("Play again")
}

// Every third pixel of the sky above the barges, up to the top of the pictures here.
fn pixels_at(tab: BrowserTab, hundredths: Int) -> List<Int> {
  _ = stop_at(tab, hundredths)
  var found = List<Int>()
  for y in 10..720 by 3 {
    for x in [-200, -30, 0, 30] {
      color = color_at(tab, x, y)
      found.push(Int(color.r) + color.g + color.b)
    }
  }

  found
}

test "a picture has the sky to itself at its zero, whatever the gap" {
  set_time_limit(240s)
  settings = Settings { countdown: :three, gap: each(Gap.all) }

  // A patch leaves glitter wherever it has been.
  between = light_fuse(Card { pictures: [blue_patch(), blue_dot(), blue_patch()], settings })
  seen = pixels_at(between, 100 * settings.gap.seconds)
  expect seen == pixels_at(light_fuse(Card { pictures: [blue_dot()], settings }), 0)
}

test "with the shortest gap, a picture droops on its own flights, and has faded before the next" {
  set_time_limit(120s)
  card = two_quick_lines()
  tab = light_fuse(card)
  expect timeline(tab) == ["-1000", "1050"]
  sparks = Volley(gold_line(), card.settings).rockets.flat_map(rocket => rocket.sparks)
  _ = stop_at(tab, 150)
  expect sparks.count(spark => brightness_at(tab, spark.flight.position(1.5)) > 150) > 30
  for y in 300..480 by 7 { expect not is_lit(tab, 0, y) }
  _ = stop_at(tab, 395)
  for spark in sparks.filter(it => it.flight.position(3.95).x.abs() > 60.0) {
    expect brightness_at(tab, spark.flight.position(3.95)) < 80
  }
}

test "the last picture burns for as long as it would alone" {
  set_time_limit(120s)
  settings = Settings { countdown: :three, gap: :four }
  last = pixels_at(light_fuse(Card { pictures: [gold_line(), red_line()], settings }), 700)
  expect last == pixels_at(light_fuse(Card { pictures: [red_line()], settings }), 300)
}

test "the 0 key and saving use the nearest zero, or the earlier in a tie" {
  set_time_limit(120s)
  tab = light_fuse(two_quick_lines())
  for (hundredths, time) in [(-1000, "0.00 s"), (200, "0.00 s"), (205, "+4.00 s")] {
    _ = stop_at(tab, hundredths)
    tab.press("0")
    expect clock(tab) == time
  }

  for i, hundredths in [900, 400, 200] {
    _ = stop_at(tab, hundredths)
    save_picture(tab)
    expect clock(tab) == ["+4.00 s", "+4.00 s", "0.00 s"][i]
  }

  [late, red, gold] = tab.downloads() else panic("three were counted")
  expect late.body == red.body and late.body != gold.body
}

test "the view has room for the widest picture from the start" {
  tab = light_fuse(Card { pictures: [gold_line(), drawing_of([line(:red, [(-570, 600)])])] })
  tab.resize(390, 800)

  // The dot at -570 is brought to the margin of 12, and the line's end from 129 to 150.
  _ = stop_at(tab, 0)
  expect tab.color_at(sky(), 150.0, 439.0).r > 200 and tab.color_at(sky(), 135.0, 439.0).r < 200
  _ = stop_at(tab, 600)
  expect tab.color_at(sky(), 12.0, 439.0).r > 200
}

test "the invitation is the same however many pictures there are" {
  one = open_page(link_address(Card { pictures: [gold_line()] }.encode()))
  expect one.is_visible("Light the fuse")

  // The first line has the address.
  three = open_page(link_address(cake_and_two_lines().encode()))
  expect three.screen().lines()[1..] == one.screen().lines()[1..]
}

test "an old link plays as it did" {
  code = "ARQAAkhpAQAClwKwCbAEAA"
  card = Card.decode(code) else panic("it was refused")
  show = Show.of(card) else panic("it was empty")
  expect show.volleys
      .flat_map(volley => volley.rockets)
      .map(it => (Int(it.sparks.size), it.cue.burst))
    == [(14, -1.6), (14, -1.2), (13, -0.8)]

  tab = open_page(link_address(code))
  tab.click("Light the fuse")
  expect timeline(tab) == ["-300", "650"] and tab.texts(css(".message")) == [""]
  tab.click("Go to zero")
  wait(200ms)
  expect shows_every_dot(tab, gold_line()) and tab.texts(css(".message")) == ["Hi"]
}

test "five marks don't overlap on the narrowest timeline" {
  settings = Settings { countdown: :ten, gap: :four }
  tab = light_fuse(Card { pictures: List.filled(5, blue_dot()), settings })
  tab.resize(320, 568)
  marks = tab.bounding_boxes(css(".marks button"))
  expect marks.size == 5
  for i in 1..5 { expect not marks[i].overlaps(marks[i - 1]) }
}
