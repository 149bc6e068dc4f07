import ../art/examples { Example }
import ./clustering { suggest_compact }
import ./drawing { Drawing, Stroke }
import ./grouping { SparkLimit, deal }
import ./sampling { sample }
import ./sketches { drawing_of, gold_line, line }

fn shared(drawing: Drawing, rocket_count: RocketCount, limit: SparkLimit = 90) -> List<Group> {
  dots = sample(drawing)
  share_out(deal(dots, suggest_compact(dots, limit), limit), rocket_count)
}

fn sizes(groups: [Group]) -> List<Int> { groups.map(group => Int(group.dots.size)).sorted() }

expect ["1", " 40 ", "120"].filter_map(text => parse_rocket_count(text)) == [1, 40, 120]

expect parse_rocket_count(each("0", "121", "-1", "2.5", "forty", "4 0", "1e2", "9".repeat(30)))
  is none

expect shared(Drawing(), 40).is_empty()
expect sizes(shared(gold_line(), 1)) == [41]
expect sizes(shared(gold_line(), 3)) == [13, 14, 14]
expect sizes(shared(gold_line(), each(41, 42, 120))) == List.filled(41, 1)

test "a line is shared out in unbroken stretches, and none is under half of another" {
  (rocket_count, limit) = (each(3..=41), each(20, 30, 90))
  groups = shared(gold_line(), rocket_count, limit: limit)
  expect groups.size == rocket_count and sizes(groups)[0] >= sizes(groups)[rocket_count - 1] / 2
  for group in groups {
    xs = group.dots.map(dot => Int(dot.spot.x)).sorted()
    expect xs == List.filled_by(xs.size, i => xs[0] + 7 * i)
  }
}

test "no example has a rocket with under a third of its share, whatever the number" {
  set_time_limit(120s)
  drawing = each(Example.all).drawing()
  for rocket_count in 17..=120 {
    found = sizes(shared(drawing, rocket_count))
    expect found.size == rocket_count and 3 * rocket_count * found[0] >= found.sum()
  }
}

test "a lone dot isn't left as a token if it can share with some of a line" {
  // It's within reach of just the last 15 of the line's dots.
  drawing = drawing_of(gold_line().strokes + [line(:gold, [(400, 600)])])
  expect sizes(shared(drawing, 2)) == [16, 26]
}

test "a dot that can share with nothing has a rocket of its own, and the rest are even" {
  lone = each(line(:blue, [(0, 610)]), line(:gold, [(0, 200)]))
  expect sizes(shared(drawing_of(gold_line().strokes + [lone]), 3)) == [1, 20, 21]
}

test "shapes of unlike sizes keep their own rockets, unless one is a token" {
  strokes = [line(:red, [(0, 200), (203, 200)]), line(:red, [(0, 520), (301, 520)])]
  expect sizes(shared(drawing_of(strokes), 2)) == [30, 44]
}

test "no token is left beside a group that could spare it a dot" (
  strokes: List<Stroke>,
  rocket_count: RocketCount,
  limit: SparkLimit,
) {
  set_time_limit(120s)
  groups = shared(drawing_of(strokes[..min(strokes.size, 3)]), rocket_count, limit: limit)
  for small in groups {
    for large in groups.filter(it => it.dots.size > 3 * small.dots.size) {
      expect not large.dots.any(dot => small.admits(dot))
    }
  }
}
