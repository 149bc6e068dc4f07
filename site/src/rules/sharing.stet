// Shares a picture's dots among a chosen number of rockets, by halving its groups and then evening
// them out.
import ./grouping { Group, counts_add_up, highest_limit, max_span }
import ./sampling { Dot, middle_of }
import ./vector { Vector }

pub const most_rockets = 120

pub type RocketCount = Int where 1 <= it <= most_rockets

pub fn parse_rocket_count(text: Str) -> RocketCount? { RocketCount.of(try text.trim().to_int()) }

// A group is a mere token beside one that's more than this many times its size.
const token_ratio = 3

// Makes up `rocket_count` groups, or one for each dot if there aren't enough. It never joins two.
pub fn share_out(take groups: List<Group>, rocket_count: RocketCount) -> List<Group> {
  spec start = old groups
  claim result.size == max(start.size, min(rocket_count, dots_of(start).size))
  claim result.size <= dots_of(start).size
  claim is_permutation(dots_of(result), dots_of(start))
  claim every limit: Int {
    if are_within(start, limit) { are_within(result, limit) }
  }

  // The number isn't made up with tokens.
  claim every least: Int {
    if every group in start { group.dots.size >= least } { are_fair(result, least) }
  }

  claim never panics
  claim terminates

  proof sizes_add_up(start)
  while groups.size < rocket_count {
    invariant groups.sum(it => it.dots.size) == dots_of(start).size
    invariant has_same_dots(groups, start)

    at = largest(groups) else break
    if groups[at].dots.size == 1 { break }
    (near, far) = groups[at].halves(outline_of(groups[at]).tip)
    groups[at] = near
    groups.push(far)
  }

  even_out(edit groups)
  prove every dot: Dot {
    dots_of(groups).count_of(dot) == dots_of(start).count_of(dot)
  } by {
    counts_add_up(groups, dot)
    counts_add_up(start, dot)
  }

  groups
}

spec fn dots_of(groups: [Group]) -> [Dot] { groups.flat_map(group => group.dots) }

proof fn sizes_add_up(groups: [Group]) {
  claim groups.size <= dots_of(groups).size == groups.sum(it => it.dots.size)

  if groups.size > 0 { sizes_add_up(groups[..groups.size - 1]) }
}

spec fn has_same_dots(a: [Group], b: [Group]) -> Bool {
  every dot: Dot {
    a.sum(it => it.dots.count_of(dot)) == b.sum(it => it.dots.count_of(dot))
  }
}

pub spec fn are_within(groups: [Group], limit: Int) -> Bool {
  every group in groups { group.dots.size <= limit }
}

// A group that has fewer than `least` dots has at least half as many as any other, rounded down.
spec fn are_fair(groups: [Group], least: Int) -> Bool {
  every a in groups {
    every b in groups { a.dots.size >= min(least, b.dots.size / 2) }
  }
}

fn largest(groups: [Group]) -> Int? {
  claim (result is none) == groups.is_empty()
  claim if result is some(at) {
    0 <= at < groups.size and are_within(groups, groups[at].dots.size)
  }

  if groups.is_empty() { return none }
  var found = 0
  for at, group in groups {
    if group.dots.size > groups[found].dots.size { found = at }
  }

  found
}

// `tip` is the dot that's furthest from the middle, and `radius` is how far.
data Outline { middle: Vector, tip: Vector, radius: F64 }

fn outline_of(group: Group) -> Outline {
  middle = middle_of(group.dots)
  var outline = Outline { middle, tip: middle, radius: 0.0 }
  for dot in group.dots {
    radius = dot.spot.point().distance_to(middle)
    if radius > outline.radius { outline = Outline { middle, tip: dot.spot.point(), radius } }
  }

  outline
}

// In each round, every group may take one dot from a larger one. There are enough rounds to fill
// a rocket.
fn even_out(edit groups: List<Group>) {
  claim groups.size == old groups.size and has_same_dots(groups, old groups)
  claim every limit: Int {
    if are_within(old groups, limit) { are_within(groups, limit) }
  }

  claim every least: Int {
    if are_fair(old groups, least) { are_fair(groups, least) }
  }

  for _ in 0..highest_limit {
    outlines = groups.map(group => outline_of(group))
    var has_changed = false
    for taker in 0..groups.size {
      (giver, at) = dot_to_take(groups, outlines, taker) else continue
      dot = groups[giver].remove(at)
      groups[taker].add(dot)
      has_changed = true
    }

    if not has_changed { return }
  }
}

// The nearest dot that a larger group can spare, as that group's position and the dot's. A token
// may take any that it could carry. Other groups reach only as far as the giver does, which keeps
// them compact.
fn dot_to_take(groups: [Group], outlines: [Outline], taker: Int) -> (Int, Int)? {
  require 0 <= taker < groups.size, outlines.size == groups.size
  claim if result is some((giver, at)) {
    0 <= giver < groups.size
      and 0 <= at < groups[giver].dots.size
      and groups[giver].dots.size >= groups[taker].dots.size + 2
      and groups[taker].admits(groups[giver].dots[at])
  }

  (size, middle) = (groups[taker].dots.size, outlines[taker].middle)
  var found: (Int, Int)? = none, least = F64.infinity()
  for giver, group in groups {
    if group.dots.size < size + 2 or group.dots[0].ink != groups[taker].dots[0].ink { continue }
    reach = if group.dots.size > token_ratio * size {
      F64(max_span)
    } else {
      outlines[giver].radius
    }

    if middle.distance_to(outlines[giver].middle) > reach + outlines[giver].radius { continue }
    for at, dot in group.dots {
      distance = dot.spot.point().distance_to(middle)
      if distance <= reach and distance < least and groups[taker].admits(dot) {
        (found, least) = ((giver, at), distance)
      }
    }
  }

  found
}
