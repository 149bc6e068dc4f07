// Chooses the points of a drawing that get a spark.
import ./drawing { Drawing, Ink, Spot, Stroke, length_through }

// Dots are this far apart, unless the lines are so long that there would be too many.
const finest_spacing = 7.0
const dot_budget = 3000.0

// A line that turns by more than about 40 degrees has a corner there.
const corner_cosine = 0.77

// One sampled point.
pub data Dot { spot: Spot, ink: Ink }

// Where two lines put a dot on the same spot, the later line's color is kept.
pub fn sample(drawing: Drawing) -> List<Dot> {
  // No line is left out, however short it is.
  claim every stroke in drawing.strokes {
    any dot in result { dot.spot == stroke.spots[0] }
  }

  claim every later in 0..result.size {
    every earlier in 0..later { result[earlier].spot != result[later].spot }
  }

  gap = spacing(drawing)
  var inks = Map<Spot, Ink>()
  for stroke in drawing.strokes {
    for spot in spots_along(stroke, gap) { inks[spot] = stroke.ink }
  }

  inks.map((spot, ink) => Dot { spot, ink })
}

fn spacing(drawing: Drawing) -> F64 {
  max(finest_spacing, drawing.strokes.sum(stroke => length_through(stroke.spots)) / dot_budget)
}

// Each end and each corner gets a dot of its own, which is what keeps a durian spiky.
fn spots_along(stroke: Stroke, gap: F64) -> List<Spot> {
  claim result.size > 0 and result[0] == stroke.spots[0]

  spots = stroke.spots
  var found: List<Spot> = [spots[0]]
  var start = 0
  for end in 1..spots.size {
    if end == spots.size - 1 or is_corner(spots[end - 1], spots[end], spots[end + 1]) {
      found.append(divide_evenly(spots[start..=end], gap))
      start = end
    }
  }

  found
}

fn is_corner(before: Spot, spot: Spot, after: Spot) -> Bool {
  (inward, outward) = (spot.point() - before.point(), after.point() - spot.point())
  inward.dot(outward) <= corner_cosine * inward.length() * outward.length()
}

// Cuts a line into equal pieces of about `gap`, and returns the far end of each.
fn divide_evenly(line: [Spot], gap: F64) -> List<Spot> {
  pieces = max(1, (length_through(line) / gap).round().to_int_clamped())
  step = length_through(line) / F64(pieces)
  var found = List<Spot>(), walked = 0.0
  for i in 1..line.size {
    (from, to) = (line[i - 1].point(), line[i].point())
    length = from.distance_to(to)
    while found.size + 1 < pieces and F64(found.size + 1) * step < walked + length {
      share = (F64(found.size + 1) * step - walked) / length
      found.push(Spot.nearest(from.toward(to, share)))
    }

    walked += length
  }

  found.push(line[line.size - 1])
  found
}
