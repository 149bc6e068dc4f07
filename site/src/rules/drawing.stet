// A drawing is a list of colored lines in the sky.
import ./vector { Vector }

// The part of the sky that can be drawn on. It starts above the rooftops.
pub const sky_half_width = 1200
pub const sky_bottom = 130
pub const sky_top = 1500

// This keeps a drawing small enough to send in a link, and to animate.
pub const max_spots = 4000

// A show has up to this many drawings.
pub const max_pictures = 5

pub table Ink | label: Str | color: Literal {
  gold        | "Gold"     | "#ffc247"
  red         | "Red"      | "#ff5340"
  pink        | "Pink"     | "#ff6fc0"
  violet      | "Violet"   | "#a97dff"
  blue        | "Blue"     | "#4db5ff"
  green       | "Green"    | "#6fe865"
  silver      | "Silver"   | "#e6eeff"
}

pub type Across = Int where -sky_half_width <= it <= sky_half_width
pub type Height = Int where sky_bottom <= it <= sky_top

// A place that can be drawn on. Its numbers are whole, so that a link gives back the same picture.
pub data Spot { x: Across, y: Height }

pub fn Spot.nearest(point: Vector) -> Spot {
  Spot {
    x: point.x.round().to_int_clamped(-sky_half_width, sky_half_width),
    y: point.y.round().to_int_clamped(sky_bottom, sky_top),
  }
}

pub fn Spot.point(self) -> Vector {
  // The claims that a spark reaches its spot all go through this.
  claim result.x == F64(@x) and result.y == F64(@y)

  Vector { x: F64(@x), y: F64(@y) }
}

// A line through some spots. With only one, it's a dot.
pub data Stroke { ink: Ink, spots: List<Spot> } where spots.size > 0

pub fn Stroke.distance_to(self, point: Vector) -> F64 {
  var nearest = point.distance_to(@spots[0].point())
  for i in 1..@spots.size {
    nearest = min(nearest, point.distance_to_segment(@spots[i - 1].point(), @spots[i].point()))
  }

  nearest
}

// This is an i128, so that the sum fits whatever the strokes are.
fn spot_count(strokes: [Stroke]) -> i128 { strokes.sum(stroke => i128(stroke.spots.size)) }

pub type Drawing { pub readonly strokes: List<Stroke> }
  claim spot_count(@strokes) <= max_spots

pub fn Drawing.new() -> Drawing { Drawing { strokes: [] } }

// This is none if the strokes are more than a drawing can hold.
pub fn Drawing.of(take strokes: List<Stroke>) -> Drawing? {
  claim (result is none) == (spot_count(strokes) > max_spots)
  claim if result is some(drawing) { drawing.strokes == strokes }

  if spot_count(strokes) > max_spots { return none }
  Drawing { strokes }
}

// Adds a line, or as much of its beginning as there's room for.
pub fn Drawing.with_line(self, line: Stroke) -> Drawing {
  // Nothing that was drawn is lost while there's room for it.
  claim spot_count(result.strokes) == min(spot_count(@strokes) + line.spots.size, max_spots)
  claim @strokes.size <= result.strokes.size <= @strokes.size + 1
  claim result.strokes[..@strokes.size] == @strokes
  claim if result.strokes.get(@strokes.size) is some(added) {
    added.ink == line.ink and added.spots == line.spots[..added.spots.size]
  }

  room = Int(max_spots - spot_count(@strokes))
  if room == 0 { return self }
  kept = Stroke { ..line, spots: line.spots[..min(line.spots.size, room)] }
  Drawing { strokes: @strokes + [kept] }
}

pub fn Drawing.is_empty(self) -> Bool { @strokes.is_empty() }

// A show's drawings, in the order that they're fired. Any of them may be empty.
pub type Pictures = List<Drawing> where 1 <= it.size <= max_pictures
