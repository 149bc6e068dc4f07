import ./sketches { drawing_of, largest_scribble, line }

fn places(strokes: [Stroke]) -> List<(Int, Int)> {
  sample(drawing_of(strokes)).map(dot => (Int(dot.spot.x), Int(dot.spot.y)))
}

expect places([]) == []
expect places([line(:red, [(5, 200)])]) == [(5, 200)]
expect places([line(:red, [(5, 200), (5, 200), (5, 200)])]) == [(5, 200)]

test "a straight line is sampled evenly, whatever spots it was drawn through" {
  expected: List<(Int, Int)> = [(0, 200), (7, 200), (14, 200), (21, 200), (28, 200)]
  expect places([line(:red, [(0, 200), (28, 200)])]) == expected
  expect places([line(:red, [(0, 200), (3, 200), (25, 200), (28, 200)])]) == expected
}

test "the tip of a spike gets a dot" {
  expect places([line(:green, [(0, 200), (4, 231), (9, 215)])]).has((4, 231))
}

test "a closed shape has only one dot where it meets itself" {
  square = line(:blue, [(0, 200), (14, 200), (14, 214), (0, 214), (0, 200)])
  expect places([square]).size == 8
}

test "a line that's drawn over takes the later color" {
  path = [(0, 200), (14, 200)]
  dots = sample(drawing_of([line(:red, path), line(:blue, path)]))
  expect dots.map(dot => dot.ink) == [Ink.blue, Ink.blue, Ink.blue]
}

test "every dot lies on a line of its own color" (strokes: List<Stroke>) {
  for dot in sample(drawing_of(strokes)) {
    expect strokes.any(
      stroke => stroke.ink == dot.ink and stroke.distance_to(dot.spot.point()) < 0.71
    )
  }
}

test "no part of a line is far from a dot" (stroke: Stroke, percent: u8) {
  drawing = drawing_of([stroke])
  dots = sample(drawing)
  for i in 1..stroke.spots.size {
    point = stroke.spots[i - 1].point().toward(stroke.spots[i].point(), F64(percent % 101) / 100.0)
    expect dots.any(
      dot => dot.spot.point().distance_to(point) <= 0.75 * F64(spacing(drawing)) / F64(unit) + 0.71
    )
  }
}

test "the largest drawing is sampled more thinly" {
  expect 3000 <= sample(largest_scribble()).size <= 7000
}
