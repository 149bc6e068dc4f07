// A card is all that's needed to put on a show again. It's saved, and sent in a link, as one short
// piece of text.
import codec
import cursor { Cursor }
import leb128
import ./drawing { Across, Drawing, Height, Ink, Pictures, Spot, Stroke }
import ./grouping { SparkLimit }
import ./settings { Countdown, Gap, Settings }
import ./sharing { RocketCount }

// Links outlive the page that made them, so a change to the layout needs a new version. Inks,
// countdowns and gaps are written by position, so add new ones at the end of their tables.
const version = 3

// The first version has one picture, and no gap. Neither has a number of rockets. They're still
// written where they will do, so that a tab which has an older page open can read them.
const first_version = 1
const second_version = 2

const max_message_bytes = 400

// Some words to go under the last picture.
pub type Message = Text where it.size <= max_message_bytes

pub fn message_from(text: Str) -> Message { text.first_bytes(max_message_bytes) }

pub data Card { pictures: Pictures, settings: Settings = Settings {}, message: Message = "" }

pub fn Card.is_empty(self) -> Bool { @pictures.all(drawing => drawing.is_empty()) }

// A card has to have a picture, so one that's all empty is left as it is.
pub fn Card.without_empty_pictures(self) -> Card {
  drawn = Pictures.of(@pictures.filter(drawing => not drawing.is_empty())) else return self
  Card { ..self, pictures: drawn }
}

fn Card.oldest_version(self) -> u8 {
  if @settings.rocket_count is not none { return version }
  if @pictures.size == 1 and @settings.gap == Settings {}.gap {
    first_version
  } else {
    second_version
  }
}

pub fn Card.encode(self) -> Text {
  written_as = @oldest_version()
  var out: List<u8> = [written_as]
  out.extend([u8(@settings.limit), u8(Int(@settings.countdown))])

  // The count gives away a link that's cut between two pictures.
  if written_as >= second_version { out.extend([u8(Int(@settings.gap)), u8(@pictures.size)]) }
  if @settings.rocket_count is some(count) { out.push(u8(count)) }
  cursor.put_length_prefixed(edit out, @message)
  for drawing in @pictures {
    leb128.put(edit out, u64(drawing.strokes.size))
    for stroke in drawing.strokes { put_stroke(edit out, stroke) }
  }

  codec.base64_url(out)
}

// Each spot is written as a step from the one before, which usually takes two bytes.
fn put_stroke(edit out: List<u8>, stroke: Stroke) {
  out.push(u8(Int(stroke.ink)))
  leb128.put(edit out, u64(stroke.spots.size))
  var x = 0, y = 0
  for spot in stroke.spots {
    leb128.put_zigzag(edit out, spot.x - x)
    leb128.put_zigzag(edit out, spot.y - y)
    (x, y) = (spot.x, spot.y)
  }
}

// This is none for text that isn't a whole card, such as a link that a chat app has cut short.
pub fn Card.decode(text: Str) -> Card? {
  // Anyone can write a link.
  claim never panics
  claim terminates

  bytes = try codec.from_base64_exact(text, codec.base64_url_safe)
  var input = cursor.new(bytes)
  card = read_card(edit input) catch cursor.Error(_) { return none }
  if input.is_at_end() { card } else { none }
}

fn read_card(edit input: Cursor) -> Card? {
  written_as = input.u8()
  if not (first_version <= written_as <= version) { return none }
  limit = try SparkLimit.of(input.u8())
  countdown = try Countdown.all.get(input.u8())
  var settings = Settings { limit, countdown }, count = 1
  if written_as >= second_version {
    settings.gap = try Gap.all.get(input.u8())
    count = input.u8()
  }

  if written_as == version { settings.rocket_count = try RocketCount.of(input.u8()) }
  message = try Message.of(try input.length_prefixed().utf8())
  var pictures = List<Drawing>()
  for _ in 0..count { pictures.push(try read_drawing(edit input)) }
  Card { pictures: try Pictures.of(pictures), settings, message }
}

fn read_drawing(edit input: Cursor) -> Drawing? {
  var strokes = List<Stroke>()
  for _ in 0..input.varint_size() { strokes.push(try read_stroke(edit input)) }
  Drawing.of(strokes)
}

fn read_stroke(edit input: Cursor) -> Stroke? {
  ink = try Ink.all.get(input.u8())
  var spots = List<Spot>(), x = 0, y = 0
  for _ in 0..input.varint_size() {
    x = try x.checked_add(input.zigzag_varint())
    y = try y.checked_add(input.zigzag_varint())
    spots.push(Spot { x: try Across.of(x), y: try Height.of(y) })
  }

  if spots.is_empty() { none } else { Stroke { ink, spots } }
}
