// A straight piece of a line. Distances here are whole numbers of grains, which are millionths
// of a unit, so that they add up exactly however long the line is.
import ./drawing { Spot }

// There are this many grains in one unit of the sky.
pub const unit = 1_000_000

pub data Segment { from: Spot, to: Spot }

pub fn Segment.length(self) -> Int {
  spec width = (@to.x - @from.x).abs() * unit
  spec height = (@to.y - @from.y).abs() * unit
  claim max(width, height) <= result <= width + height

  (across, up) = ((Int(@to.x) - @from.x).abs(), (Int(@to.y) - @from.y).abs())
  grains = @from.point().distance_to(@to.point()) * F64(unit)

  // Rounding mustn't take it outside what a triangle's sides allow.
  grains.round().to_int_clamped(max(across, up) * unit, (across + up) * unit)
}

// The spot that's nearest to the point at this distance from the start.
pub fn Segment.spot_at(self, distance: Int) -> Spot {
  require 0 <= distance < @length()
  claim is_near(result, @point_at(distance), unit / 2)
  claim never panics

  length = @length()
  Spot {
    x: nearest(@from.x, @to.x, distance, length),
    y: nearest(@from.y, @to.y, distance, length),
  }
}

fn nearest(from: Int, to: Int, part: Int, whole: Int) -> Int {
  require -1500 <= from <= 1500, -1500 <= to <= 1500, 0 <= part < whole <= 4000 * unit
  claim min(from, to) <= result <= max(from, to)
  claim (result * unit - between(from, to, part, whole)).abs() <= unit / 2
  claim never panics

  from + (2 * (to - from) * part + whole).floor_div(2 * whole)
}

// A place in the sky, in grains.
pub spec data Point { x: Int, y: Int }

pub spec fn point_of(spot: Spot) -> Point { Point { x: spot.x * unit, y: spot.y * unit } }

pub spec fn Segment.point_at(self, distance: Int) -> Point {
  Point {
    x: between(@from.x, @to.x, distance, @length()),
    y: between(@from.y, @to.y, distance, @length()),
  }
}

// Goes this part of the whole way between two coordinates, and gives the answer in grains.
spec fn between(from: Int, to: Int, part: Int, whole: Int) -> Int {
  if whole <= 0 { from * unit } else { from * unit + ((to - from) * unit * part).floor_div(whole) }
}

// Whether a spot is within `reach` of a point, both across and up.
pub spec fn is_near(spot: Spot, point: Point, reach: Int) -> Bool {
  (spot.x * unit - point.x).abs() <= reach and (spot.y * unit - point.y).abs() <= reach
}

pub proof fn runs_from_end_to_end(segment: Segment) {
  claim segment.point_at(0) == point_of(segment.from)
  claim segment.point_at(segment.length()) == point_of(segment.to)
}

// Going some way along a segment takes you no further than that from a spot.
pub proof fn stays_near(spot: Spot, segment: Segment, start: Int, reach: Int) {
  require is_near(spot, segment.point_at(start), reach)
  claim every end in start..=segment.length() {
    is_near(spot, segment.point_at(end), reach + end - start)
  }

  prove every end in start..=segment.length() {
    is_near(spot, segment.point_at(end), reach + end - start)
  } by {
    moves_no_faster(segment.from.x, segment.to.x, start, end, segment.length())
    moves_no_faster(segment.from.y, segment.to.y, start, end, segment.length())
  }
}

proof fn moves_no_faster(from: Int, to: Int, start: Int, end: Int, whole: Int) {
  require start <= end, (to - from).abs() * unit <= whole
  claim (between(from, to, end, whole) - between(from, to, start, whole)).abs() <= end - start

  if whole > 0 {
    span = (to - from) * unit
    (a, b) = ((span * start).floor_div(whole), (span * end).floor_div(whole))
    prove (whole - span) * (end - start) >= 0 and (whole + span) * (end - start) >= 0
    prove (b - a - (end - start) - 1) * whole < 0 and (a - b - (end - start) - 1) * whole < 0
  }
}
