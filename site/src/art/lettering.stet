// An alphabet of single lines, since a font's outlines would take twice the sparks and read worse.
import unicode
import ../rules/drawing { Ink }
import ../rules/vector { Vector }
import ./figure { Figure }

// The paths below are in these units.
const letter_height = 10.0
const letter_gap = 2.8
const word_gap = 4.2
const line_gap = 4.0
const accent_height = 2.8

// Writes in capitals that are `height` tall, starting at the origin. A character that the alphabet
// lacks is left out, along with its accents.
pub fn write(text: Str, ink: Ink, height: F64) -> Figure {
  var parts = List<Figure>(), left = 0.0

  // How far an accent has to be moved to sit on the latest character, if that was written.
  var perch: Vector? = none
  for character in capitals(text).chars {
    if character == ' ' { left += word_gap }
    if accent(character) is some(path) {
      at = perch else continue
      shape = Figure.traced(ink, path)
      parts.push(shape.transformed(x: at.x, y: at.y))
      if shape.corners().0.y > letter_height { perch = at + Vector { y: accent_height } }
    } else if letter(character) is some(path) {
      shape = Figure.traced(ink, path)
      (low, high) = shape.corners()
      parts.push(shape.transformed(x: left - low.x))
      perch = Vector { x: left + (high.x - low.x) / 2.0 }
      left += high.x - low.x + letter_gap
    } else {
      perch = none
    }
  }

  Figure.joined(parts).transformed(scale: height / letter_height)
}

// Writes in centered lines that are no wider than `room`, unless a single word is.
pub fn write_lines(text: Str, ink: Ink, height: F64, room: F64) -> Figure {
  lines = break_at_spaces(text, ink, height, room)
  var parts: List<Figure> = [lines[0]], baseline = 0.0
  for i in 1..lines.size {
    // A tail that hangs down, or an accent that stands up, moves the lines further apart.
    (tail, top) = (min(lines[i - 1].corners().0.y, 0.0), max(lines[i].corners().1.y, height))
    baseline += tail - line_gap * height / letter_height - top
    parts.push(lines[i].transformed(x: middle_of(lines[0]) - middle_of(lines[i]), y: baseline))
  }

  Figure.joined(parts)
}

// Each line takes as many words as fit. A word that has nothing to show never gets a line to
// itself.
fn break_at_spaces(text: Str, ink: Ink, height: F64, room: F64) -> List<Figure> {
  var lines = List<Figure>(), line = ""
  for word in text.split(' ') {
    so_far = write(line, ink, height)
    can_break = not so_far.curves.is_empty() and not write(word, ink, height).curves.is_empty()
    if can_break and width_of(write("{line}{word}", ink, height)) > room {
      lines.push(so_far)
      line.clear()
    }

    line.add("{word} ")
  }

  lines.push(write(line, ink, height))
  lines
}

fn width_of(line: Figure) -> F64 { line.corners().1.x - line.corners().0.x }
fn middle_of(line: Figure) -> F64 { line.corners().0.x + width_of(line) / 2.0 }

// Whether `write` would leave any of the text out.
pub fn has_gaps(text: Str) -> Bool {
  var is_on_letter = false
  for character in capitals(text).chars {
    // A phone's keyboard puts an invisible U+FE0F after a heart.
    is_blank = character is ' ' | '\u{fe0f}'
    if accent(character) is none { is_on_letter = letter(character) is not none }
    if not is_blank and not is_on_letter { return true }
  }

  false
}

// Each accent comes out as a character of its own, after its letter.
fn capitals(text: Str) -> Text { unicode.nfd(unicode.upper(text)) }

table letter(character: Char) -> Str? {
  'A'         => "0 0, 4 10, 8 0; 1.3 3.2, 6.7 3.2"
  'B'         => "0 5.3, 3.3 7.65 2.5 2.35 -90 90, 0 10, 0 0, 3.6 2.65 2.8 2.65 -90 90"
  'C'         => "4.8 5 4.8 5 45 315"
  'D'         => "0 0, 0 10, 2.8 5 4.6 5 90 -90, 0 0"
  'E'         => "6 10, 0 10, 0 0, 6 0; 0 5.2, 5 5.2"
  'F'         => "6 10, 0 10, 0 0; 0 5.2, 5 5.2"
  'G'         => "4.8 5 4.8 5 50 350, 5.3 4.15"
  'H'         => "0 0, 0 10; 7 0, 7 10; 0 5.2, 7 5.2"
  'I'         => "0 0, 0 10"
  'J'         => "5 10, 2.5 2.7 2.5 2.7 0 -180"
  'K'         => "0 0, 0 10; 6.3 10, 0 3.8; 2.2 6, 6.8 0"
  'L'         => "0 10, 0 0, 5.6 0"
  'M'         => "0 0, 0 10, 4.4 2, 8.8 10, 8.8 0"
  'N'         => "0 0, 0 10, 7.2 0, 7.2 10"
  'O'         => "4.7 5 4.7 5 90 450"
  'P'         => "0 0, 0 10, 3.4 7.1 2.9 2.9 90 -90, 0 4.2"
  'Q'         => "4.7 5 4.7 5 90 450; 5.8 3, 9.4 -0.6"
  'R'         => "0 0, 0 10, 3.4 7.2 2.8 2.8 90 -90, 0 4.4; 3.2 4.4, 6.6 0"
  'S'         => "3.2 7.55 2.9 2.45 25 270, 3.2 2.55 3.2 2.55 90 -160"
  'T'         => "0 10, 7.4 10; 3.7 10, 3.7 0"
  'U'         => "0 10, 3.5 3.5 3.5 3.5 180 360, 7 10"
  'V'         => "0 10, 4 0, 8 10"
  'W'         => "0 10, 2.8 0, 5.8 9, 8.8 0, 11.6 10"
  'X'         => "0 0, 7.2 10; 0 10, 7.2 0"
  'Y'         => "0 10, 3.7 4.6, 7.4 10; 3.7 4.6, 3.7 0"
  'Z'         => "0.2 10, 6.8 10, 0 0, 7 0"
  'Ø'         => "4.7 5 4.7 5 90 450; 0.4 0, 9 10"
  'Ł'         => "1.2 10, 1.2 0, 6.8 0; 0 4, 4 6.4"
  '0'         => "3.3 5 3.3 5 90 450"
  '1'         => "0 7.8, 2.8 10, 2.8 0"
  '2'         => "3.2 7.1 3 2.9 165 -35, 0 0, 6.4 0"
  '3'         => "3 7.65 2.7 2.35 155 -90, 3 2.65 3.1 2.65 90 -160"
  '4'         => "5.4 0, 5.4 10, 0 2.8, 7.2 2.8"
  '5'         => "5.7 10, 1.2 10, 3 3.2 3.3 3.2 135 -150"
  '6'         => "4.5 10, 3.2 3.1 3.2 3.1 148 508"
  '7'         => "0 10, 6.4 10, 2 0"
  '8'         => "3.1 7.7 2.6 2.3 -90 270; 3.1 2.7 3.1 2.7 90 450"
  '9'         => "1.9 0, 3.2 6.9 3.2 3.1 -32 328"
  '!'         => "0.4 10, 0.4 3.2; 0.4 0.4 0.4 0.4 0 360"
  '?'         => "2.7 7.5 2.7 2.5 170 -60, 2.7 4.6 2.7 3; 2.7 0.4 0.4 0.4 0 360"
  '.'         => "0.4 0.4 0.4 0.4 0 360"
  ','         => "0.9 0.8, 0 -1.6"
  ':'         => "0.4 1.4 0.4 0.4 0 360; 0.4 6.4 0.4 0.4 0 360"
  '\'' or '’' => "0.6 10, 0 7.4"
  '-'         => "0 4.6, 4 4.6"
  '+'         => "0 5, 6 5; 3 2, 3 8"
  '&'         => "7.8 0, 3.5 8 2 2 215 -50, 2.9 2.6 2.9 2.6 130 320, 7.4 4.6"
  '♥' or '❤'  => "5 0, 2.6 7.2 2.6 2.8 220 25, 7.4 7.2 2.6 2.8 155 -40, 5 0"
  else        => none
}

// These are centered on their letter.
table accent(character: Char) -> Str? {
  '\u{300}' => "-1.4 13.4, 0.8 11.6"
  '\u{301}' => "-0.8 11.6, 1.4 13.4"
  '\u{302}' => "-2 11.6, 0 13.4, 2 11.6"
  '\u{303}' => "-2.4 11.8, -1.2 13.6 0 12.4, 1.2 11.2 2.4 13"
  '\u{304}' => "-2.2 12, 2.2 12"
  '\u{306}' => "0 13.2 2 1.6 180 360"
  '\u{307}' => "0 12.2 0.4 0.4 0 360"
  '\u{308}' => "-1.7 12.2 0.4 0.4 0 360; 1.7 12.2 0.4 0.4 0 360"
  '\u{30a}' => "0 12.2 1.2 1.2 0 360"
  '\u{30c}' => "-2 13.4, 0 11.6, 2 13.4"
  '\u{327}' => "0.6 0, 0.2 -2 1.3 1 90 -130"
  else      => none
}
