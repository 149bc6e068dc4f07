import ./drawing { Spot }

// Leaves out the spots that a line would pass within `tolerance` of anyway, by the method of
// Douglas and Peucker. That takes the jitter out of a hand's line, and keeps links short.
pub fn simplify(spots: [Spot], tolerance: F64) -> List<Spot> {
  if spots.size <= 2 { return spots }
  var kept: List<Spot> = [spots[0]], start = 0
  var ends: List<Int> = [spots.size - 1]
  while ends.last() is some(end) {
    if furthest_astray(spots[start..=end], tolerance) is some(offset) {
      ends.push(start + offset)
    } else {
      kept.push(spots[end])
      start = end
      _ = ends.pop()
    }
  }

  kept
}

// Finds the spot that's furthest from the straight line between the ends, unless all are near it.
fn furthest_astray(spots: [Spot], tolerance: F64) -> Int? {
  (first, last) = (spots[0].point(), spots[spots.size - 1].point())
  var found: Int? = none, furthest = tolerance
  for i in 1..spots.size - 1 {
    distance = spots[i].point().distance_to_segment(first, last)
    if distance > furthest { (found, furthest) = (i, distance) }
  }

  found
}
