import ./sketches { drawing_of, largest_scribble, line }

test "a card reads back as it was written" (strokes: List<Stroke>, settings: Settings, text: Text) {
  card = Card { drawing: drawing_of(strokes), settings, message: message_from(text) }
  expect Card.decode(card.encode()) == card
}

test "the largest card reads back" {
  card = Card { drawing: largest_scribble(), message: message_from("é".repeat(300)) }
  expect card.message.size == 400 and Card.decode(card.encode()) == card
}

test "a link of the first version still opens" {
  expect Card.decode("ASgCAkhpAQQCCZADFAE") == Card {
    drawing: drawing_of([line(:blue, [(-5, 200), (5, 199)])]),
    settings: Settings { limit: 40, countdown: :ten },
    message: "Hi",
  }
}

test "a card that's cut short, or has more after it, is refused" (strokes: List<Stroke>) {
  text = Card { drawing: drawing_of(strokes) }.encode()
  for size in 0..text.size { expect Card.decode(text.first_bytes(size)) is none }
  expect Card.decode("{text}AAAA") is none
}

test "a card that breaks a rule is refused" {
  (under_water, low_limit) = ("ASgCAAEEAQAA", "ARMCAAA")
  (empty_stroke, later_version) = ("ASgCAAEEAA", "AigCAAA")
  expect Card.decode(each(under_water, low_limit, empty_stroke, later_version, "?")) is none
}

test "a damaged card is read as some card, or not at all" (stroke: Stroke, at: u16, byte: u8) {
  text = Card { drawing: drawing_of([stroke]) }.encode()
  var bytes = codec.from_base64_exact(text, codec.base64_url_safe) else panic("not base64")
  bytes[Int(at) % bytes.size] = byte
  if Card.decode(codec.base64_url(bytes)) is some(card) {
    expect Card.decode(card.encode()) == card
  }
}
