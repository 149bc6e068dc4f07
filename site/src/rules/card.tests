import ./sketches { drawing_of, gold_line, largest_scribble, line, red_line }

fn pictures_of(first: [Stroke], others: [List<Stroke>]) -> Pictures {
  [drawing_of(first)] + others[..min(others.size, 4)].map(strokes => drawing_of(strokes))
}

test "a card reads back as it was written" (
  first: List<Stroke>,
  others: List<List<Stroke>>,
  settings: Settings,
  text: Text,
) {
  card = Card { pictures: pictures_of(first, others), settings, message: message_from(text) }
  expect Card.decode(card.encode()) == card
}

test "the largest card reads back" {
  card = Card {
    pictures: List.filled(5, largest_scribble()),
    message: message_from("é".repeat(300)),
  }

  expect card.message.size == 400 and Card.decode(card.encode()) == card
}

test "a link of the first version still opens" {
  expect Card.decode("ASgCAkhpAQQCCZADFAE") == Card {
    pictures: [drawing_of([line(:blue, [(-5, 200), (5, 199)])])],
    settings: Settings { limit: 40, countdown: :ten },
    message: "Hi",
  }
}

test "one picture with the usual gap is written as it always was" {
  expect Card.decode("ASgCAkhpAQQCCZADFAE")?.encode() == "ASgCAkhpAQQCCZADFAE"
}

test "the second version has the gap, and counts its pictures, of which there are one to five" {
  blue_dot: List<u8> = [1, 4, 1, 9, 0x90, 3]
  expect Card.decode(codec.base64_url([2, 40, 2, 0, 2, 0, 0] + blue_dot)) == Card {
    pictures: [Drawing(), drawing_of([line(:blue, [(-5, 200)])])],
    settings: Settings { limit: 40, countdown: :ten, gap: :four },
  }

  (gap, picture_count) = (each(0..=3), each(0..=6))
  bytes = [2, 40, 2, u8(gap), u8(picture_count), 0] + List.filled(picture_count, u8(0))
  expect (Card.decode(codec.base64_url(bytes)) is not none) == (gap < 3 and 1 <= picture_count <= 5)
}

test "a link of the second version has no number of rockets, and is written as it always was" {
  code = "AhQAAAIAAQAClwKwCbAEAAEBAgDYBACwBA"
  settings = Settings { limit: 20, countdown: :three, gap: :four, rocket_count: none }
  card = Card { pictures: [gold_line(), red_line()], settings }
  expect Card.decode(code) == card and card.encode() == code
}

test "the third version has a number of rockets, from 1 to 120" {
  number = each(0..=255)
  card = Card.decode(codec.base64_url([3, 40, 2, 0, 1, u8(number), 0, 0]))
  expect (card is not none) == (1 <= number <= 120)
  if card is some(found) {
    expect found.settings
      == Settings { limit: 40, countdown: :ten, gap: :four, rocket_count: number }
  }
}

test "a link of the third version still opens, and is written as it always was" {
  code = "A1oBAQEDAkhpAQAClwKwCbAEAA"
  card = Card { pictures: [gold_line()], settings: Settings { rocket_count: 3 }, message: "Hi" }
  expect Card.decode(code) == card and card.encode() == code
}

test "a card that's cut short, or has more after it, is refused" (
  strokes: List<Stroke>,
  others: List<Stroke>,
) {
  settings = Settings { rocket_count: each(none, some(40)) }
  text = Card { pictures: pictures_of(strokes, others.map(stroke => [stroke])), settings }.encode()
  for size in 0..text.size { expect Card.decode(text.first_bytes(size)) is none }
  expect Card.decode("{text}AAAA") is none
}

test "a card that breaks a rule is refused" {
  (under_water, low_limit) = ("ASgCAAEEAQAA", "ARMCAAA")
  (empty_stroke, later_version) = ("ASgCAAEEAA", "BCgCAAEoAAA")
  expect Card.decode(each(under_water, low_limit, empty_stroke, later_version, "?")) is none
}

test "a damaged card is read as some card, or not at all" (stroke: Stroke, at: u16, byte: u8) {
  settings = Settings { rocket_count: each(none, some(40)) }
  text = Card { pictures: List.filled(each(1, 2), drawing_of([stroke])), settings }.encode()
  var bytes = codec.from_base64_exact(text, codec.base64_url_safe) else panic("not base64")
  bytes[Int(at) % bytes.size] = byte
  if Card.decode(codec.base64_url(bytes)) is some(card) {
    expect Card.decode(card.encode()) == card
  }
}
