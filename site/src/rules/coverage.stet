// Says what it means for dots to trace a line. Only proofs use this, and it's never compiled.
import ./drawing { Spot }
import ./sampling { Dot }
import ./segment { Point, Segment, is_near, stays_near, unit }

pub spec fn has_dot_at(dots: [Dot], spot: Spot) -> Bool {
  any dot in dots { dot.spot == spot }
}

// There's a dot on both ends of the line, and wherever it turns by 40 degrees or more.
pub spec fn marks_landmarks(dots: [Dot], line: [Spot]) -> Bool {
  every i, spot in line {
    if is_landmark(line, i) { has_dot_at(dots, spot) }
  }
}

pub spec fn is_landmark(line: [Spot], i: Int) -> Bool {
  i <= 0 or i >= line.size - 1 or turns_sharply(line[i - 1], line[i], line[i + 1])
}

// This is worked out exactly. The square of the cosine of 40 degrees is just under 0.587.
pub spec fn turns_sharply(before: Spot, spot: Spot, after: Spot) -> Bool {
  (ax, ay) = (spot.x - before.x, spot.y - before.y)
  (bx, by) = (after.x - spot.x, after.y - spot.y)
  along = ax * bx + ay * by
  along <= 0 or 1000 * (along * along) <= 587 * ((ax * ax + ay * ay) * (bx * bx + by * by))
}

// The line passes within half a unit of the spot.
pub spec fn lies_on(spot: Spot, line: [Spot]) -> Bool {
  line.has(spot) or any i in 1..line.size { lies_on_segment(spot, segment_of(line, i)) }
}

pub spec fn lies_on_segment(spot: Spot, segment: Segment) -> Bool {
  any distance in 0..=segment.length() { is_near(spot, segment.point_at(distance), unit / 2) }
}

// Every point of the line is within `reach` of a dot.
pub spec fn covers(dots: [Dot], line: [Spot], reach: Int) -> Bool {
  every i in 1..line.size { covers_segment(dots, segment_of(line, i), reach) }
}

pub spec fn covers_segment(dots: [Dot], segment: Segment, reach: Int) -> Bool {
  every distance in 0..=segment.length() { is_reached(dots, segment.point_at(distance), reach) }
}

pub spec fn is_reached(dots: [Dot], point: Point, reach: Int) -> Bool {
  any dot in dots { is_near(dot.spot, point, reach) }
}

pub spec fn length_of(line: [Spot]) -> Int {
  range_list(1, line.size).sum(i => Segment { from: line[i - 1], to: line[i] }.length())
}

pub spec fn segment_of(line: [Spot], i: Int) -> Segment {
  require 1 <= i < line.size

  Segment { from: line[i - 1], to: line[i] }
}

// A dot that's near one point of a segment isn't far from those that follow.
pub proof fn reaches_onward(dots: [Dot], segment: Segment, start: Int, reach: Int) {
  require is_reached(dots, segment.point_at(start), reach)
  claim every end in start..=segment.length() {
    is_reached(dots, segment.point_at(end), reach + end - start)
  }

  dot = dots.first_where(it => is_near(it.spot, segment.point_at(start), reach)) else never
  stays_near(dot.spot, segment, start, reach)
}

// Only the dots' places matter, and more of them do no harm.
pub proof fn still_covers(dots: [Dot], others: [Dot], line: [Spot], reach: Int) {
  require covers(dots, line, reach)
  require every dot in dots { has_dot_at(others, dot.spot) }
  claim covers(others, line, reach)
}
