// Chooses the points of a drawing that get a spark.
import ./drawing { Drawing, Ink, Spot, Stroke, length_through }

// Dots are this far apart, unless the lines are so long that there would be too many.
const finest_spacing = 7.0
const dot_budget = 3000.0

// A line that turns by more than about 40 degrees has a corner there. This is in hundredths.
const corner_cosine = 77

// One sampled point.
pub data Dot { spot: Spot, ink: Ink }

// Where two lines put a dot on the same spot, the later line's color is kept.
pub fn sample(drawing: Drawing) -> List<Dot> {
  // No line is left out, however short it is.
  claim every stroke in drawing.strokes {
    any dot in result { dot.spot == stroke.spots[0] }
  }

  // Its far end gets a dot too, and so does each of its corners.
  claim every stroke in drawing.strokes { marks_landmarks(result, stroke.spots) }

  claim every later in 0..result.size {
    every earlier in 0..later { result[earlier].spot != result[later].spot }
  }

  gap = spacing(drawing)
  var dots = List<Dot>()
  for at, stroke in drawing.strokes {
    invariant every earlier in drawing.strokes[..at] { marks_landmarks(dots, earlier.spots) }

    dots.append(dots_along(stroke, gap))
  }

  one_for_each_spot(dots)
}

fn one_for_each_spot(dots: [Dot]) -> List<Dot> {
  claim every dot in result { dots.has(dot) }
  claim every dot in dots { has_dot_at(result, dot.spot) }
  claim every later in 0..result.size {
    every earlier in 0..later { result[earlier].spot != result[later].spot }
  }

  var inks = Map<Spot, Ink>()
  for dot in dots { inks[dot.spot] = dot.ink }
  inks.map((spot, ink) => Dot { spot, ink })
}

spec fn has_dot_at(dots: [Dot], spot: Spot) -> Bool {
  any dot in dots { dot.spot == spot }
}

spec fn marks_landmarks(dots: [Dot], line: [Spot]) -> Bool {
  every i, spot in line {
    if is_landmark(line, i) { has_dot_at(dots, spot) }
  }
}

// Whether a line ends at its spot number `i`, or turns there by 40 degrees or more.
spec fn is_landmark(line: [Spot], i: Int) -> Bool {
  i <= 0 or i >= line.size - 1 or turns_sharply(line[i - 1], line[i], line[i + 1])
}

// This is worked out exactly. The square of the cosine of 40 degrees is just under 0.587.
spec fn turns_sharply(before: Spot, spot: Spot, after: Spot) -> Bool {
  (ax, ay) = (spot.x - before.x, spot.y - before.y)
  (bx, by) = (after.x - spot.x, after.y - spot.y)
  along = ax * bx + ay * by
  along <= 0 or 1000 * (along * along) <= 587 * ((ax * ax + ay * ay) * (bx * bx + by * by))
}

fn spacing(drawing: Drawing) -> F64 {
  max(finest_spacing, drawing.strokes.sum(stroke => length_through(stroke.spots)) / dot_budget)
}

// Each end and each corner gets a dot of its own, which is what keeps a durian spiky.
fn dots_along(stroke: Stroke, gap: F64) -> List<Dot> {
  claim marks_landmarks(result, stroke.spots)

  spots = stroke.spots
  var found: List<Dot> = [Dot { spot: spots[0], ink: stroke.ink }]
  var start = 0
  for end in 1..spots.size {
    invariant every i in 0..end {
      if is_landmark(spots, i) { has_dot_at(found, spots[i]) }
    }

    if end == spots.size - 1 or is_corner(spots[end - 1], spots[end], spots[end + 1]) {
      found.append(divide_evenly(spots[start..=end], stroke.ink, gap))
      start = end
    }
  }

  found
}

fn is_corner(before: Spot, spot: Spot, after: Spot) -> Bool {
  claim if turns_sharply(before, spot, after) { result }

  (in_x, in_y) = (Int(spot.x) - before.x, Int(spot.y) - before.y)
  (out_x, out_y) = (Int(after.x) - spot.x, Int(after.y) - spot.y)
  product = in_x * out_x + in_y * out_y
  (inward, outward) = (in_x * in_x + in_y * in_y, out_x * out_x + out_y * out_y)
  prove in_x * in_x >= 0 and in_y * in_y >= 0 and out_x * out_x >= 0 and out_y * out_y >= 0
  prove 0 <= inward <= 12_000_000 and 0 <= outward <= 12_000_000
  squares = inward * outward
  prove squares >= 0
  prove turns_sharply(before, spot, after)
    == (product <= 0 or 1000 * (product * product) <= 587 * squares)

  // Both sides are squared, which keeps the numbers whole.
  product <= 0 or 100 * 100 * (product * product) <= corner_cosine * corner_cosine * squares
}

// Cuts a line into equal pieces of about `gap`, and returns the far end of each.
fn divide_evenly(line: [Spot], ink: Ink, gap: F64) -> List<Dot> {
  require line.size > 0
  claim has_dot_at(result, line[line.size - 1])

  pieces = max(1, (length_through(line) / gap).round().to_int_clamped())
  step = length_through(line) / F64(pieces)
  var found = List<Dot>(), walked = 0.0
  for i in 1..line.size {
    (from, to) = (line[i - 1].point(), line[i].point())
    length = from.distance_to(to)
    while found.size + 1 < pieces and F64(found.size + 1) * step < walked + length {
      share = (F64(found.size + 1) * step - walked) / length
      found.push(Dot { spot: Spot.nearest(from.toward(to, share)), ink })
    }

    walked += length
  }

  found.push(Dot { spot: line[line.size - 1], ink })
  found
}
