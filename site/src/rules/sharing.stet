// Shares a picture's dots among a chosen number of rockets, by halving its groups and then evening
// them out.
import ./grouping { Group, SparkLimit, highest_limit, max_span }
import ./vector { Vector }

pub const most_rockets = 120

pub type RocketCount = Int where 1 <= it <= most_rockets

pub fn parse_count(text: Str) -> RocketCount? { RocketCount.of(try text.trim().to_int()) }

// A group is a mere token beside one that's more than this many times its size.
const token_ratio = 3

// Makes up `count` groups, or one for each dot if there aren't enough. It never joins two.
pub fn share_out(take groups: List<Group>, count: RocketCount) -> List<Group> {
  while groups.size < count {
    at = largest(groups) else break
    if groups[at].dots.size == 1 { break }
    (near, far) = groups[at].halves(outline_of(groups[at]).tip)
    groups[at] = near
    groups.push(far)
  }

  even_out(edit groups)
  groups
}

fn largest(groups: [Group]) -> Int? {
  if groups.is_empty() { return none }
  var found = 0
  for at, group in groups {
    if group.dots.size > groups[found].dots.size { found = at }
  }

  found
}

// `tip` is the dot that's furthest from the middle, and `radius` is how far.
data Outline { middle: Vector, tip: Vector, radius: F64 }

fn outline_of(group: Group) -> Outline {
  var sum = Vector {}
  for dot in group.dots { sum += dot.spot.point() }
  middle = sum / F64(group.dots.size)
  var outline = Outline { middle, tip: middle, radius: 0.0 }
  for dot in group.dots {
    radius = dot.spot.point().distance_to(middle)
    if radius > outline.radius { outline = Outline { middle, tip: dot.spot.point(), radius } }
  }

  outline
}

// In each round, every group may take one dot from a larger one. There are enough rounds to fill
// a rocket.
fn even_out(edit groups: List<Group>) {
  for _ in 0..highest_limit {
    outlines = groups.map(group => outline_of(group))
    var has_changed = false
    for taker in 0..groups.size {
      (giver, at) = dot_to_take(groups, outlines, taker) else continue
      dot = groups[giver].remove(at)
      groups[taker].add(dot)
      has_changed = true
    }

    if not has_changed { return }
  }
}

// The nearest dot that a larger group can spare, as that group's position and the dot's. A token
// may take any that it could carry. Other groups reach only as far as the giver does, which keeps
// them compact.
fn dot_to_take(groups: [Group], outlines: [Outline], taker: Int) -> (Int, Int)? {
  (size, middle) = (groups[taker].dots.size, outlines[taker].middle)
  var found: (Int, Int)? = none, least = F64.infinity()
  for giver, group in groups {
    if group.dots.size < size + 2 or group.dots[0].ink != groups[taker].dots[0].ink { continue }
    reach = if group.dots.size > token_ratio * size {
      F64(max_span)
    } else {
      outlines[giver].radius
    }

    if middle.distance_to(outlines[giver].middle) > reach + outlines[giver].radius { continue }
    for at, dot in group.dots {
      distance = dot.spot.point().distance_to(middle)
      if distance <= reach and distance < least and groups[taker].admits(dot) {
        (found, least) = ((giver, at), distance)
      }
    }
  }

  found
}
