import ../rules/vector { Vector }

test "every letter and digit is written at the height that's asked for" {
  for character in "ABCDEFGHIJKLMNOPQRSTUVWXYZ0123456789!?&♥".chars {
    (low, high) = write("{character}", :gold, 100.0).corners()
    expect low.y.is_near(0.0, 7.0) and high.y.is_near(100.0, 1.0) and low.x == 0.0
  }
}

test "letters are set side by side, with more room between words" {
  expect write("il i", :gold, 100.0).curves.map(curve => curve.points[0].x.round())
    == [0.0, 28.0, 154.0]
}

test "an accent goes over the middle of its letter" {
  curves = write("Iô", :gold, 10.0).curves
  expect curves.size == 3 and curves[2].points[1].distance_to(Vector { x: 7.5, y: 13.4 }) < 0.01
}

test "what can't be written is noticed" {
  expect not has_gaps("Zoë & José, I ❤️ Łódź’s façade: 1+2-3. åñàšāğżø'")
  expect has_gaps("Mei 美") and write("美", :gold, 10.0).curves.is_empty()
}

test "the tilde of Nguyễn goes above its circumflex" {
  [_, _, circumflex, tilde] = write("ễ", :gold, 10.0).curves else panic("an E has two lines")
  expect tilde.points.all(upper => circumflex.points.all(lower => upper.y > lower.y))
}

expect write("Anй", :gold, 10.0) == write("An", :gold, 10.0)
