// Helpers that make drawings for the tests.
import ./drawing { Drawing, Ink, Spot, Stroke }

pub fn line(ink: Ink, places: [(Int, Int)]) -> Stroke {
  Stroke { ink, spots: places.map(((x, y)) => Spot { x, y }) }
}

pub fn drawing_of(strokes: [Stroke]) -> Drawing {
  Drawing.of(strokes) else panic("the test's drawing is too large")
}

// The two lines have 41 sparks each.
pub fn gold_line() -> Drawing { drawing_of([line(:gold, [(-140, 600), (140, 600)])]) }
pub fn red_line() -> Drawing { drawing_of([line(:red, [(0, 300), (0, 580)])]) }
pub fn blue_dot() -> Drawing { drawing_of([line(:blue, [(-200, 700)])]) }

// This has 1,100 sparks, which is enough glitter for a few lines of pixels to cross some.
pub fn blue_patch() -> Drawing {
  drawing_of(List.filled_by(100, i => line(:blue, [(i - 50, 530), (i - 50, 600)])))
}

// As large a drawing as there can be, of long lines that cross the whole sky.
pub fn largest_scribble() -> Drawing {
  drawing_of(List.filled_by(400, i => {
    line(Ink.all[i % 7], List.filled_by(10, j => {
      n = i * 10 + j
      (n * n * 37 % 2401 - 1200, 130 + n * 7919 % 1371)
    }))
  }))
}
