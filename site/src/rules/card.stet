// A card is all that's needed to put on a show again. It's saved, and sent in a link, as one short
// piece of text.
import codec
import cursor { Cursor }
import leb128
import ./drawing { Across, Drawing, Height, Ink, Pictures, Spot, Stroke }
import ./grouping { SparkLimit }
import ./show { Countdown, Gap, Settings }

// Links outlive the page that made them, so a change to the layout needs a new version. Inks,
// countdowns and gaps are written by position, so add new ones at the end of their tables.
const version = 2

// This has one picture, and no gap. It's still written where it will do, so that a tab which has
// the older page open can read it.
const first_version = 1

const max_message_bytes = 400

// Some words to go under the last picture.
pub type Message = Text where it.size <= max_message_bytes

pub fn message_from(text: Str) -> Message { text.first_bytes(max_message_bytes) }

pub data Card { pictures: Pictures, settings: Settings = Settings {}, message: Message = "" }

pub fn Card.is_empty(self) -> Bool { @pictures.all(drawing => drawing.is_empty()) }

// A card has to have a picture, so one that's all empty is left as it is.
pub fn Card.without_empty_pictures(self) -> Card {
  drawn = Pictures.of(@pictures.filter(drawing => not drawing.is_empty())) else return self
  Card { ..self, pictures: drawn }
}

pub fn Card.encode(self) -> Text {
  is_simple = @pictures.size == 1 and @settings.gap == Settings {}.gap
  var out: List<u8> = [if is_simple { first_version } else { version }]
  out.extend([u8(@settings.limit), u8(Int(@settings.countdown))])

  // The count gives away a link that's cut between two pictures.
  if not is_simple { out.extend([u8(Int(@settings.gap)), u8(@pictures.size)]) }
  cursor.put_length_prefixed(edit out, @message)
  for drawing in @pictures {
    leb128.put(edit out, u64(drawing.strokes.size))
    for stroke in drawing.strokes { put_stroke(edit out, stroke) }
  }

  codec.base64_url(out)
}

// Each spot is written as a step from the one before, which usually takes two bytes.
fn put_stroke(edit out: List<u8>, stroke: Stroke) {
  out.push(u8(Int(stroke.ink)))
  leb128.put(edit out, u64(stroke.spots.size))
  var x = 0, y = 0
  for spot in stroke.spots {
    leb128.put_zigzag(edit out, spot.x - x)
    leb128.put_zigzag(edit out, spot.y - y)
    (x, y) = (spot.x, spot.y)
  }
}

// This is none for text that isn't a whole card, such as a link that a chat app has cut short.
pub fn Card.decode(text: Str) -> Card? {
  // Anyone can write a link.
  claim never panics
  claim terminates

  bytes = try codec.from_base64_exact(text, codec.base64_url_safe)
  var input = cursor.new(bytes)
  card = read_card(edit input) catch cursor.Error(_) { return none }
  if input.is_at_end() { card } else { none }
}

fn read_card(edit input: Cursor) -> Card? {
  written_as = input.u8()
  if written_as != version and written_as != first_version { return none }
  limit = try SparkLimit.of(input.u8())
  countdown = try Countdown.all.get(input.u8())
  var settings = Settings { limit, countdown }, count = 1
  if written_as == version {
    settings.gap = try Gap.all.get(input.u8())
    count = input.u8()
  }

  message = try Message.of(try input.length_prefixed().utf8())
  var pictures = List<Drawing>()
  for _ in 0..count { pictures.push(try read_drawing(edit input)) }
  Card { pictures: try Pictures.of(pictures), settings, message }
}

fn read_drawing(edit input: Cursor) -> Drawing? {
  var strokes = List<Stroke>()
  for _ in 0..input.varint_size() { strokes.push(try read_stroke(edit input)) }
  Drawing.of(strokes)
}

fn read_stroke(edit input: Cursor) -> Stroke? {
  ink = try Ink.all.get(input.u8())
  var spots = List<Spot>(), x = 0, y = 0
  for _ in 0..input.varint_size() {
    x = try x.checked_add(input.zigzag_varint())
    y = try y.checked_add(input.zigzag_varint())
    spots.push(Spot { x: try Across.of(x), y: try Height.of(y) })
  }

  if spots.is_empty() { none } else { Stroke { ink, spots } }
}
