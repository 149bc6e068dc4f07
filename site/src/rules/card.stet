// A card is all that's needed to put on a show again. It's saved, and sent in a link, as one short
// piece of text.
import codec
import cursor { Cursor }
import leb128
import ./drawing { Across, Drawing, Height, Ink, Spot, Stroke }
import ./grouping { SparkLimit }
import ./show { Countdown, Settings }

// Links outlive the page that made them, so a change to the layout needs a new version. Inks and
// countdowns are written by position, so add new ones at the end of their tables.
const version = 1

const max_message_bytes = 400

// Some words to go under the picture.
pub type Message = Text where it.size <= max_message_bytes

pub fn message_from(text: Str) -> Message { text.first_bytes(max_message_bytes) }

pub data Card { drawing: Drawing, settings: Settings = Settings {}, message: Message = "" }

pub fn Card.encode(self) -> Text {
  var out: List<u8> = [version, u8(@settings.limit), u8(Int(@settings.countdown))]
  cursor.put_length_prefixed(edit out, @message)
  leb128.put(edit out, u64(@drawing.strokes.size))
  for stroke in @drawing.strokes { put_stroke(edit out, stroke) }
  codec.base64_url(out)
}

// Each spot is written as a step from the one before, which usually takes two bytes.
fn put_stroke(edit out: List<u8>, stroke: Stroke) {
  out.push(u8(Int(stroke.ink)))
  leb128.put(edit out, u64(stroke.spots.size))
  var x = 0, y = 0
  for spot in stroke.spots {
    leb128.put_zigzag(edit out, spot.x - x)
    leb128.put_zigzag(edit out, spot.y - y)
    (x, y) = (spot.x, spot.y)
  }
}

// This is none for text that isn't a whole card, such as a link that a chat app has cut short.
pub fn Card.decode(text: Str) -> Card? {
  // Anyone can write a link.
  claim never panics
  claim terminates

  bytes = try codec.from_base64_exact(text, codec.base64_url_safe)
  var input = cursor.new(bytes)
  card = read_card(edit input) catch cursor.Error(_) { return none }
  if input.is_at_end() { card } else { none }
}

fn read_card(edit input: Cursor) -> Card? {
  if input.u8() != version { return none }
  limit = try SparkLimit.of(input.u8())
  countdown = try Countdown.all.get(input.u8())
  message = try Message.of(try input.length_prefixed().utf8())
  var strokes = List<Stroke>()
  for _ in 0..input.varint_size() { strokes.push(try read_stroke(edit input)) }
  Card { drawing: try Drawing.of(strokes), settings: Settings { limit, countdown }, message }
}

fn read_stroke(edit input: Cursor) -> Stroke? {
  ink = try Ink.all.get(input.u8())
  var spots = List<Spot>(), x = 0, y = 0
  for _ in 0..input.varint_size() {
    x = try x.checked_add(input.zigzag_varint())
    y = try y.checked_add(input.zigzag_varint())
    spots.push(Spot { x: try Across.of(x), y: try Height.of(y) })
  }

  if spots.is_empty() { none } else { Stroke { ink, spots } }
}
