import ../rules/vector { Vector }
import ./figure { Curve }

test "every letter and digit is written at the height that's asked for" {
  for character in "ABCDEFGHIJKLMNOPQRSTUVWXYZ0123456789!?&♥".chars {
    (low, high) = write("{character}", :gold, 100.0).corners()
    expect low.y.is_near(0.0, 7.0) and high.y.is_near(100.0, 1.0) and low.x == 0.0
  }
}

test "letters are set side by side, with more room between words" {
  expect write("il i", :gold, 100.0).curves.map(curve => curve.points[0].x.round())
    == [0.0, 28.0, 154.0]
}

test "an accent goes over the middle of its letter" {
  curves = write("Iô", :gold, 10.0).curves
  expect curves.size == 3 and curves[2].points[1].distance_to(Vector { x: 7.5, y: 13.4 }) < 0.01
}

test "what can't be written is noticed" {
  expect not has_gaps("Zoë & José, I ❤️ Łódź’s façade: 1+2-3. åñàšāğżø'")
  expect has_gaps("Mei 美") and write("美", :gold, 10.0).curves.is_empty()
}

test "the tilde of Nguyễn goes above its circumflex" {
  [_, _, circumflex, tilde] = write("ễ", :gold, 10.0).curves else panic("an E has two lines")
  expect tilde.points.all(upper => circumflex.points.all(lower => upper.y > lower.y))
}

expect write("Anй", :gold, 10.0) == write("An", :gold, 10.0)

// These are all the combining marks that have a drawing.
fn accents() -> List<Char> {
  List
    .filled_by(0x70, i => Char.of(0x300 + i))
    .filter_map(it => it)
    .filter(it => accent(it) is not none)
}

fn accents_on(text: Str) -> List<Curve> { write("I{text}", :gold, 10.0).curves[1..] }

test "a second accent goes clear above the first, and a cedilla takes no room there" {
  above = accents().filter(it => it != '\u{327}')
  (first, second) = (each(above), each(above))
  (lower, both) = (accents_on("{first}"), accents_on("{first}{second}"))
  upper = Figure { curves: both[lower.size..] }
  expect both[..lower.size] == lower
    and upper.corners().0.y > Figure { curves: lower }.corners().1.y
  expect accents_on("\u{327}{first}")[1..] == lower
}

test "an accent that has no letter under it is left out, and that's noticed" {
  (before, base) = (each("", "Zoë", "A "), each("И", "ω", "美", " "))
  text = "{before}{base}{each(accents())}B"
  expect write(text, :gold, 10.0) == write("{before}{base}B", :gold, 10.0) and has_gaps(text)
}

fn lines_of(text: Str, room: F64) -> List<Figure> { break_at_spaces(text, :gold, 10.0, room) }
fn written(lines: [Str]) -> List<Figure> { lines.map(line => write(line, :gold, 10.0)) }

test "words that fit are written as one line, with all their spaces" {
  text = each("", " ", "Al", " I  am 美 Zoë ")
  expect write_lines(text, :gold, 90.0, 780.0) == write(text, :gold, 90.0)
}

test "each line is as full as fits" {
  // An I has no width, so three that are a space apart are 14 wide.
  expect lines_of("I I I I I", 14.1) == written(["I I I", "I I"])
  expect lines_of("I I I I I", 13.9) == written(["I I", "I I", "I"])
  expect lines_of("I Alexandra I I", 14.1) == written(["I", "Alexandra", "I I"])
}

test "spaces, and words that can't be written, make no empty line" {
  lines = lines_of(each("  Sam   Sam  ", "美 Sam 美 Sam 美"), 5.0)
  expect lines.map(line => line.curves.size) == [4, 4]
}

test "lines are centered, and don't touch, whatever hangs from them or stands on them" {
  (first, second) = (each("Sam", "ç,Q", "--"), each("Alexandra", "ễễễ", ".."))
  curves = write_lines("{first} {second}", :gold, 100.0, 10.0).curves
  count = write(first, :gold, 100.0).curves.size
  (upper, lower) = (Figure { curves: curves[..count] }, Figure { curves: curves[count..] })
  expect upper.corners().0.y - lower.corners().1.y > 39.9
  sides = [upper, lower].map(line => line.corners().0.x + line.corners().1.x)
  expect sides[0].is_near(sides[1], 1e-9)
}
