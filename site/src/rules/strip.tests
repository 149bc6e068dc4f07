import ./sketches { blue_dot, gold_line, red_line }

// A strip is written as a letter for each picture, with a capital for the current one. E is empty.
fn strip_of(letters: Str) -> Strip {
  pictures = letters.lower_ascii().bytes.map(letter => match letter {
    'g' => gold_line()
    'r' => red_line()
    'b' => blue_dot()
    else => Drawing()
  })

  Strip { pictures, current: letters.bytes.find_where(letter => letter is 'A'..='Z') else 0 }
}

test "each change leaves the pictures in the right order, and the right one current" {
  expect strip_of("gRb").changed(:redraw(blue_dot())) == strip_of("gBb")
  expect strip_of("gRb").changed(:add) == strip_of("grEb")
  expect strip_of("gRb").changed(:duplicate) == strip_of("grRb")
  expect strip_of("gRb").changed(:earlier) == strip_of("Rgb")
  expect strip_of("gRb").changed(:later) == strip_of("gbR")
  expect strip_of("gRb").changed(:remove) == strip_of("gB")
  expect strip_of("gbR").changed(:remove) == strip_of("gB")
}

fn allowed(letters: Str) -> List<Change> {
  changes: List<Change> = [:add, :duplicate, :remove, :earlier, :later]
  changes.filter(change => strip_of(letters).allows(change))
}

expect allowed("G") == [Change.add, Change.duplicate]
expect allowed("gRbe").size == 5
expect allowed("Geeee") == [Change.remove, Change.later]
expect allowed("geeeE") == [Change.remove, Change.earlier]
expect not strip_of("G").allows(:redraw(gold_line()))

test "the current picture is followed when another tab moves it, and kept when it's redrawn" {
  (here, after) = each(("gRb", "gbR"), ("gRb", "ggRb"), ("gRb", "gEb"), ("Ee", "Ge"), ("grB", "gR"))
  expect strip_of(here).adopting(strip_of(after).pictures) == strip_of(after)
}
