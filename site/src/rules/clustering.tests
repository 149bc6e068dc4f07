import ../art/examples { Example }
import ./drawing { Spot, Stroke }
import ./grouping { Group, deal }
import ./sampling { sample }
import ./sketches { drawing_of, largest_scribble, line }

fn groups_of(strokes: [Stroke], limit: SparkLimit) -> List<Group> {
  dots = sample(drawing_of(strokes))
  deal(dots, suggest_compact(dots, limit), limit)
}

fn fewest_groups_of(strokes: [Stroke], limit: SparkLimit) -> List<Group> {
  dots = sample(drawing_of(strokes))
  deal(dots, suggest_fewest(dots, limit), limit)
}

// The leftmost and rightmost x of each group, from left to right.
fn extents(groups: [Group]) -> List<(Int, Int)> {
  groups
    .map(group => {
      xs = group.dots.map(dot => Int(dot.spot.x))
      (xs.min() else 0, xs.max() else 0)
    })
    .sorted()
}

expect groups_of([], 20).is_empty()

test "a line of 60 dots is cut into three stretches of 20" {
  groups = groups_of([line(:red, [(0, 200), (413, 200)])], 20)
  expect extents(groups) == [(0, 133), (140, 273), (280, 413)]
}

test "dots are grouped by where they are, and not by when they were drawn" {
  strokes = [
    line(:red, [(0, 200), (49, 200)]),
    line(:red, [(200, 200), (249, 200)]),
    line(:red, [(0, 220), (49, 220)]),
    line(:red, [(200, 220), (249, 220)]),
  ]

  expect extents(groups_of(strokes, 20)) == [(0, 49), (200, 249)]
}

test "shapes that are far apart get their own rockets, even with sparks to spare" {
  strokes = [line(:red, [(-500, 200), (-451, 200)]), line(:red, [(451, 200), (500, 200)])]
  expect extents(groups_of(strokes, 200)) == [(-500, -451), (451, 500)]
}

test "two colors that cross each get one rocket" {
  strokes = [line(:red, [(0, 200), (70, 270)]), line(:blue, [(0, 271), (71, 200)])]
  expect groups_of(strokes, 20).size == 2
}

test "no two groups could have shared a rocket" (strokes: List<Stroke>, limit: SparkLimit) {
  set_time_limit(120s)
  groups = groups_of(strokes[..min(strokes.size, 3)], limit)
  for i, a in groups {
    for b in groups[..i] {
      if a.dots.size + b.dots.size > limit { continue }
      expect a.dots.any(one => b.dots.any(other => not can_share_a_rocket(one, other)))
    }
  }
}

test "the largest drawing needs few more rockets than its sparks alone would" {
  set_time_limit(120s)
  groups = groups_of(largest_scribble().strokes, 20)
  expect groups.size * 20 < 2 * groups.sum(group => group.dots.size)
}

test "the search for the fewest cuts a level line into the fewest stretches that the rules allow" {
  (dots, limit) = (each(1..=300), each(20, 50, 90))
  strokes = [line(:red, [(-1100, 200), (7 * dots - 1107, 200)])]

  // No more than 52 of its dots are within 360 of each other.
  expect fewest_groups_of(strokes, limit).size == dots.ceil_div(min(limit, 52))
}

test "the search for the fewest fits a wide ring in five rockets" {
  // A fifth of the ring is 353 across, and a quarter is 424.
  spots = List.filled_by(91, i => {
    angle = 2.0 * pi * F64(i) / 90.0
    Spot.nearest(Vector { x: 300.0 * angle.cos(), y: 500.0 + 300.0 * angle.sin() })
  })

  expect fewest_groups_of([Stroke { ink: :red, spots }], 90).size == 5
}

test "the search for the fewest saves rockets on each example" {
  // A long search by another method found no fewer.
  (example, limit, usual, fewest) = each(
    (Example.birthday, 90, 17, 16),
    (Example.birthday, 200, 15, 14),
    (Example.durian, 200, 7, 6),
    (Example.love, 130, 10, 8),
    (Example.new_year, 90, 12, 11),
  )

  expect groups_of(example.drawing().strokes, limit).size == usual
  expect fewest_groups_of(example.drawing().strokes, limit).size == fewest
}
