// Chooses the points of a drawing that get a spark. Distances are in grains (segment.stet).
import ./coverage {
  covers, covers_segment, has_dot_at, is_landmark, is_reached, length_of, lies_on, lies_on_segment,
  marks_landmarks, reaches_onward, segment_of, still_covers, turns_sharply,
}
import ./drawing { Drawing, Ink, Spot, Stroke, max_spots }
import ./segment { Segment, point_of, runs_from_end_to_end, unit }
import ./vector { Vector }

// Dots are this far apart, unless the lines are so long that there would be too many.
const finest_spacing = 7 * unit
const dot_budget = 3000

// A line that turns by more than about 40 degrees has a corner there. This is in hundredths.
const corner_cosine = 77

// One sampled point.
pub data Dot { spot: Spot, ink: Ink }

pub fn middle_of(dots: [Dot]) -> Vector {
  var sum = Vector {}
  for dot in dots { sum += dot.spot.point() }
  sum / F64(dots.size)
}

// Where two lines put a dot on the same spot, the later line's color is kept.
pub fn sample(drawing: Drawing) -> List<Dot> {
  // No line is left out, however short it is. Both its ends get a dot, and so does each corner.
  claim every stroke in drawing.strokes { marks_landmarks(result, stroke.spots) }

  // Every dot lies on a line of its own color, and no part of a line is far from a dot.
  claim every dot in result {
    any stroke in drawing.strokes { dot.ink == stroke.ink and lies_on(dot.spot, stroke.spots) }
  }

  claim every stroke in drawing.strokes {
    covers(result, stroke.spots, reach_for(spacing(drawing)))
  }

  claim every later in 0..result.size {
    every earlier in 0..later { result[earlier].spot != result[later].spot }
  }

  gap = spacing(drawing)
  var dots = List<Dot>()
  for at, stroke in drawing.strokes {
    invariant every earlier in drawing.strokes[..at] { marks_landmarks(dots, earlier.spots) }
    invariant every earlier in drawing.strokes[..at] { covers(dots, earlier.spots, reach_for(gap)) }

    dots.append(dots_along(stroke, gap))
  }

  distinct = one_for_each_spot(dots)
  prove every stroke in drawing.strokes { covers(distinct, stroke.spots, reach_for(gap)) } by {
    still_covers(dots, distinct, stroke.spots, reach_for(gap))
  }

  distinct
}

fn one_for_each_spot(dots: [Dot]) -> List<Dot> {
  claim every dot in result { dots.has(dot) }
  claim every dot in dots { has_dot_at(result, dot.spot) }
  claim every later in 0..result.size {
    every earlier in 0..later { result[earlier].spot != result[later].spot }
  }

  var inks = Map<Spot, Ink>()
  for dot in dots { inks[dot.spot] = dot.ink }
  inks.map((spot, ink) => Dot { spot, ink })
}

fn spacing(drawing: Drawing) -> Int {
  claim result == max(7 * unit, drawing.strokes.sum(it => length_of(it.spots)) / 3000)
  claim result <= 6000 * unit
  claim never panics
  claim terminates

  var total = 0
  for at, stroke in drawing.strokes {
    invariant 0 <= total <= 4000 * unit * drawing.strokes[..at].sum(it => i128(it.spots.size))

    total += length_through(stroke.spots)
  }

  max(finest_spacing, total / dot_budget)
}

fn length_through(line: [Spot]) -> Int {
  require line.size <= max_spots
  claim result == length_of(line)
  claim 0 <= result <= 4000 * unit * line.size

  var total = 0
  for i in 1..line.size {
    invariant 0 <= total <= 4000 * unit * (i - 1)

    total += Segment { from: line[i - 1], to: line[i] }.length()
  }

  total
}

// Each end and each corner gets a dot of its own, which is what keeps a durian spiky.
fn dots_along(stroke: Stroke, gap: Int) -> List<Dot> {
  require stroke.spots.size <= max_spots, 7 * unit <= gap <= 6000 * unit
  claim marks_landmarks(result, stroke.spots)
  claim every dot in result { dot.ink == stroke.ink and lies_on(dot.spot, stroke.spots) }
  claim covers(result, stroke.spots, reach_for(gap))

  spots = stroke.spots
  var found: List<Dot> = [Dot { spot: spots[0], ink: stroke.ink }]
  var start = 0
  for end in 1..spots.size {
    invariant every i in 0..end {
      if is_landmark(spots, i) { has_dot_at(found, spots[i]) }
    }

    invariant 0 <= start < end and (end < spots.size or start == spots.size - 1)
    invariant every i in 1..=start { covers_segment(found, segment_of(spots, i), reach_for(gap)) }

    if end == spots.size - 1 or is_corner(spots[end - 1], spots[end], spots[end + 1]) {
      found.append(divide_evenly(spots[start..=end], stroke.ink, gap))
      start = end
    }
  }

  found
}

fn is_corner(before: Spot, spot: Spot, after: Spot) -> Bool {
  claim if turns_sharply(before, spot, after) { result }

  (in_x, in_y) = (Int(spot.x) - before.x, Int(spot.y) - before.y)
  (out_x, out_y) = (Int(after.x) - spot.x, Int(after.y) - spot.y)
  product = in_x * out_x + in_y * out_y
  (inward, outward) = (in_x * in_x + in_y * in_y, out_x * out_x + out_y * out_y)
  prove in_x * in_x >= 0 and in_y * in_y >= 0 and out_x * out_x >= 0 and out_y * out_y >= 0
  prove 0 <= inward <= 12_000_000 and 0 <= outward <= 12_000_000
  squares = inward * outward

  // Both sides are squared, which keeps the numbers whole.
  product <= 0 or 100 * 100 * (product * product) <= corner_cosine * corner_cosine * squares
}

// Cuts a line into equal pieces of about `gap`, and puts a dot at both ends of each.
fn divide_evenly(line: [Spot], ink: Ink, gap: Int) -> List<Dot> {
  require 1 <= line.size <= max_spots, 7 * unit <= gap <= 6000 * unit
  claim has_dot_at(result, line[line.size - 1])
  claim every dot in result { dot.ink == ink and lies_on(dot.spot, line) }
  claim covers(result, line, reach_for(gap))

  step = piece_length(length_through(line), gap)
  var found: List<Dot> = [Dot { spot: line[0], ink }]
  var ahead = step
  for i in 1..line.size {
    // The next dot is due `ahead` from here, so the last one is the rest of a step behind.
    invariant is_reached(found, point_of(line[i - 1]), step - ahead + unit / 2)
    invariant every j in 1..i { covers_segment(found, segment_of(line, j), reach_for(gap)) }

    ahead = walk(edit found, Segment { from: line[i - 1], to: line[i] }, ink, ahead, step)
  }

  found.push(Dot { spot: line[line.size - 1], ink })
  found
}

// A piece can be half as long again as the gap, and a dot is then moved to a whole spot.
spec fn reach_for(gap: Int) -> Int { gap * 3 / 2 + unit }

// This is at least 1, so that a line of no length can be walked too.
fn piece_length(length: Int, gap: Int) -> Int {
  require 0 <= length <= 20_000_000 * unit, 7 * unit <= gap <= 6000 * unit
  claim 1 <= result <= gap * 3 / 2 + 1

  pieces = max(1, (length + gap / 2) / gap)
  max(1, length.ceil_div(pieces))
}

// Puts a dot `first` along a segment, and another at every step from there. Returns how far past
// the segment's end the next would be.
fn walk(edit found: List<Dot>, segment: Segment, ink: Ink, first: Int, step: Int) -> Int {
  require 1 <= step <= 10_000 * unit, 0 <= first <= step
  proved require is_reached(found, point_of(segment.from), step - first + unit / 2)
  claim 0 <= result <= step
  claim is_reached(found, point_of(segment.to), step - result + unit / 2)
  claim covers_segment(found, segment, step + unit / 2)

  // It only adds dots, and those are on the segment.
  claim every dot in old found { found.has(dot) }
  claim every dot in found {
    (old found).has(dot) or (dot.ink == ink and lies_on_segment(dot.spot, segment))
  }

  claim terminates

  length = segment.length()
  proof runs_from_end_to_end(segment)
  proof reaches_onward(found, segment, 0, step - first + unit / 2)
  var ahead = first
  while ahead < length {
    // All of the segment before the next dot is within a step of one that's been placed.
    invariant every distance in 0..=min(ahead, length) {
      is_reached(found, segment.point_at(distance), step + unit / 2)
    }

    found.push(Dot { spot: segment.spot_at(ahead), ink })
    proof reaches_onward(found, segment, ahead, unit / 2)
    ahead += step
  }

  ahead - length
}
