// A card is all that's needed to put on a show again. It's saved, and sent in a link, as one short
// piece of text.
import codec
import cursor { Cursor }
import leb128
import ./drawing { Across, Drawing, Height, Ink, Pictures, Spot, Stroke }
import ./grouping { SparkLimit }
import ./settings { Countdown, Gap, Settings }
import ./sharing { RocketCount }

// Links outlive the page that made them, so a row here never changes. A new layout needs a new row,
// with a column for what it adds, which writing and reading then both go by. Inks, countdowns and
// gaps are written by position, so add new ones at the end of their tables.
table Version | number: u8 | has_gap_and_picture_count: Bool | has_rocket_count: Bool {
  first       | 1          | false                           | false
  second      | 2          | true                            | false
  third       | 3          | true                            | true
}

// Send's field takes this many characters, as a browser counts them.
pub const max_typed_message = 100

// A card's message can have this many bytes, which only a link that's made by hand reaches. This is
// part of the layout, so it doesn't follow the field's limit.
const max_message_bytes = 400

// Whatever can be typed fits, since what a browser counts as one character is at most three bytes.
claim 3 * max_typed_message <= max_message_bytes

// Some words to go under the last picture.
pub type Message = Text where it.size <= max_message_bytes

pub fn message_from(text: Str) -> Message { text.first_bytes(max_message_bytes) }

pub data Card { pictures: Pictures, settings: Settings = Settings {}, message: Message = "" }

pub fn Card.is_empty(self) -> Bool { @pictures.all(drawing => drawing.is_empty()) }

// A card has to have a picture, so one that's all empty is left as it is.
pub fn Card.without_empty_pictures(self) -> Card {
  drawn = Pictures.of(@pictures.filter(drawing => not drawing.is_empty())) else return self
  Card { ..self, pictures: drawn }
}

// Where the gap and the number of pictures aren't written, there's one picture and the usual gap.
// The layout has no way to write "no number of rockets", other than leaving it out.
fn Version.can_hold(self, card: Card) -> Bool {
  is_simple = card.pictures.size == 1 and card.settings.gap == Settings {}.gap
  (@has_gap_and_picture_count or is_simple)
    and @has_rocket_count == (card.settings.rocket_count is not none)
}

// A card is written in the oldest version that will do, so that a tab which has an older page open
// can read it.
fn Card.oldest_version(self) -> Version {
  claim never panics

  Version.all.first_where(version => version.can_hold(self)) else panic("no version holds it")
}

pub fn Card.encode(self) -> Text {
  version = @oldest_version()
  var out: List<u8> = [version.number]
  out.extend([u8(@settings.limit), u8(Int(@settings.countdown))])

  // The number of pictures gives away a link that's cut between two of them.
  if version.has_gap_and_picture_count { out.extend([u8(Int(@settings.gap)), u8(@pictures.size)]) }
  if version.has_rocket_count {
    out.push(u8(@settings.rocket_count else panic("the version can't hold it")))
  }

  cursor.put_length_prefixed(edit out, @message)
  for drawing in @pictures {
    leb128.put(edit out, u64(drawing.strokes.size))
    for stroke in drawing.strokes { put_stroke(edit out, stroke) }
  }

  codec.base64_url(out)
}

// Each spot is written as a step from the one before, which usually takes two bytes.
fn put_stroke(edit out: List<u8>, stroke: Stroke) {
  out.push(u8(Int(stroke.ink)))
  leb128.put(edit out, u64(stroke.spots.size))
  var x = 0, y = 0
  for spot in stroke.spots {
    leb128.put_zigzag(edit out, spot.x - x)
    leb128.put_zigzag(edit out, spot.y - y)
    (x, y) = (spot.x, spot.y)
  }
}

// This is none for text that isn't a whole card, such as a link that a chat app has cut short.
pub fn Card.decode(text: Str) -> Card? {
  // Anyone can write a link.
  claim never panics
  claim terminates

  bytes = try codec.from_base64_exact(text, codec.base64_url_safe)
  var input = cursor.new(bytes)
  card = read_card(edit input) catch cursor.Error(_) { return none }
  if input.is_at_end() { card } else { none }
}

fn read_card(edit input: Cursor) -> Card? {
  number = input.u8()
  version = try Version.all.first_where(it => it.number == number)
  limit = try SparkLimit.of(input.u8())
  countdown = try Countdown.all.get(input.u8())
  var settings = Settings { limit, countdown }, picture_count = 1
  if version.has_gap_and_picture_count {
    settings.gap = try Gap.all.get(input.u8())
    picture_count = input.u8()
  }

  if version.has_rocket_count { settings.rocket_count = try RocketCount.of(input.u8()) }
  message = try Message.of(try input.length_prefixed().utf8())
  var pictures = List<Drawing>()
  for _ in 0..picture_count { pictures.push(try read_drawing(edit input)) }
  Card { pictures: try Pictures.of(pictures), settings, message }
}

fn read_drawing(edit input: Cursor) -> Drawing? {
  var strokes = List<Stroke>()
  for _ in 0..input.varint_size() { strokes.push(try read_stroke(edit input)) }
  Drawing.of(strokes)
}

fn read_stroke(edit input: Cursor) -> Stroke? {
  ink = try Ink.all.get(input.u8())
  var spots = List<Spot>(), x = 0, y = 0
  for _ in 0..input.varint_size() {
    x = try x.checked_add(input.zigzag_varint())
    y = try y.checked_add(input.zigzag_varint())
    spots.push(Spot { x: try Across.of(x), y: try Height.of(y) })
  }

  if spots.is_empty() { none } else { Stroke { ink, spots } }
}
