// Suggests which dots should share a rocket. This only has to make the groups look good, since
// grouping.stet enforces the rules on whatever it suggests.
//
// A link holds no plan, so a change here, even in rounding or in ties, alters greetings that have
// already been sent.
import math { pi }
import ./drawing { Ink }
import ./grouping { SparkLimit, can_share_a_rocket }
import ./sampling { Dot, middle_of }
import ./vector { Vector }

const cut_directions = 6
const settling_rounds = 6
const sweep_directions = 12

// A cut is judged by the sum of squared distances from each dot to the middle of its side. One
// that needs an extra rocket has to lower that sum by this much.
const rocket_price = 400_000.0

// A dot, with its position in the list that's being clustered.
data Member { index: Int, dot: Dot, point: Vector }

type Cluster = List<Member>

// Returns the number of a cluster for each dot.
pub fn suggest_compact(dots: [Dot], limit: SparkLimit) -> List<Int> {
  claim result.size == dots.size
  claim never panics
  claim terminates

  var clusters = List<Cluster>()
  for ink in Ink.all {
    clusters.append(compact_clusters(members_of(dots, ink), limit))
  }

  cluster_numbers(clusters, dots.size)
}

// Does the same, but gives up some of its looks to have as few clusters as can be found.
pub fn suggest_fewest(dots: [Dot], limit: SparkLimit) -> List<Int> {
  claim result.size == dots.size
  claim never panics
  claim terminates

  var clusters = List<Cluster>()
  for ink in Ink.all {
    clusters.append(fewest_clusters(members_of(dots, ink), limit))
  }

  cluster_numbers(clusters, dots.size)
}

// Whether every member's index is a position in a list of this size.
spec fn fit(clusters: [Cluster], size: Int) -> Bool {
  every cluster in clusters {
    every member in cluster { 0 <= member.index < size }
  }
}

fn members_of(dots: [Dot], ink: Ink) -> Cluster {
  claim fit([result], dots.size)

  var members = List<Member>()
  for index, dot in dots {
    if dot.ink == ink { members.push(Member { index, dot, point: dot.spot.point() }) }
  }

  members
}

fn cluster_numbers(clusters: [Cluster], dot_count: Size) -> List<Int> {
  proved require fit(clusters, dot_count)
  claim result.size == dot_count

  var numbers = List.filled(dot_count, 0)
  for number, cluster in clusters {
    for member in cluster { numbers[member.index] = number }
  }

  numbers
}

fn compact_clusters(members: Cluster, limit: SparkLimit) -> List<Cluster> {
  claim every size: Int {
    if fit([members], size) { fit(result, size) }
  }

  var clusters = split_until_small(members, limit)
  for _ in 0..settling_rounds {
    invariant every size: Int {
      if fit([members], size) { fit(clusters, size) }
    }

    settle(edit clusters, limit)
  }

  merge_neighbors(clusters, limit)
}

fn split_until_small(take members: Cluster, limit: SparkLimit) -> List<Cluster> {
  claim every size: Int {
    if fit([members], size) { fit(result, size) }
  }

  claim never panics
  claim terminates

  spec everyone = members
  var small = List<Cluster>(), waiting: List<Cluster> = [members]
  while waiting.pop() is some(cluster) {
    invariant every size: Int {
      if fit([everyone], size) { fit(small, size) and fit(waiting, size) }
    }

    // This is how many more times the loop would run if it cut everything down to single dots.
    decreases waiting.sum(it => max(2 * it.size - 1, 1))

    if cluster.is_empty() { continue }
    if cluster.size <= limit and are_compatible(cluster, cluster) {
      small.push(cluster)
    } else {
      cut = best_cut(cluster, limit)
      waiting.push(copy cut.members[..cut.at])
      waiting.push(copy cut.members[cut.at..])
    }
  }

  small
}

fn are_compatible(some_members: [Member], others: [Member]) -> Bool {
  some_members.all(a => others.all(b => can_share_a_rocket(a.dot, b.dot)))
}

// A straight cut through a cluster, which has the members before `at` on one side.
data Cut { members: Cluster, at: Int, cost: F64 }

fn best_cut(cluster: [Member], limit: SparkLimit) -> Cut {
  require cluster.size >= 2
  claim 1 <= result.at < cluster.size and result.members.size == cluster.size
  claim every size: Int {
    if fit([cluster], size) { fit([result.members], size) }
  }

  var best = cut_across(cluster, 0.0, limit)
  for step in 1..cut_directions {
    cut = cut_across(cluster, pi * F64(step) / F64(cut_directions), limit)
    if cut.cost < best.cost { best = cut }
  }

  best
}

fn cut_across(cluster: [Member], angle: F64, limit: SparkLimit) -> Cut {
  require cluster.size >= 2
  claim 1 <= result.at < cluster.size and result.members.size == cluster.size
  claim every size: Int {
    if fit([cluster], size) { fit([result.members], size) }
  }

  direction = Vector { x: angle.cos(), y: angle.sin() }
  members = cluster.sorted_by(member => member.point.dot(direction).ordered_bits())
  var total = Vector {}
  for member in members { total += member.point }
  var before = Vector {}, best_at = 1, best_cost = F64.infinity()
  for at in 1..members.size {
    before += members[at - 1].point
    cost = side_cost(before, at, limit) + side_cost(total - before, members.size - at, limit)
    if cost < best_cost { (best_at, best_cost) = (at, cost) }
  }

  Cut { members, at: best_at, cost: best_cost }
}

// The squared distances to a side's middle add up to Σ|p|² - |Σp|²/n. The first term is the same
// for every cut, so it's left out.
fn side_cost(sum: Vector, count: Int, limit: SparkLimit) -> F64 {
  rocket_price * F64(count.ceil_div(limit)) - sum.dot(sum) / F64(count)
}

// Straight cuts leave some dots nearer to another cluster's middle, so move those that can go.
fn settle(edit clusters: List<Cluster>, limit: SparkLimit) {
  claim every size: Int {
    if fit(old clusters, size) { fit(clusters, size) }
  }

  middles = clusters.map(cluster => middle_of(cluster.map(member => member.dot)))
  for home in 0..clusters.size {
    for i in reverse 0..clusters[home].size {
      member = clusters[home][i]
      nearest = nearest_to(member.point, middles)
      if nearest == home or clusters[home].size == 1 { continue }
      if clusters[nearest].size < limit and are_compatible([member], clusters[nearest]) {
        _ = clusters[home].swap_remove(i)
        clusters[nearest].push(member)
      }
    }
  }
}

fn nearest_to(point: Vector, middles: [Vector]) -> Int {
  var nearest = 0, least = F64.infinity()
  for i, middle in middles {
    distance = point.distance_to(middle)
    if distance < least { (nearest, least) = (i, distance) }
  }

  nearest
}

// Joins clusters that one rocket could carry together.
fn merge_neighbors(take clusters: List<Cluster>, limit: SparkLimit) -> List<Cluster> {
  claim every size: Int {
    if fit(clusters, size) { fit(result, size) }
  }

  var merged = List<Cluster>()
  for cluster in take clusters {
    partner = merged.find_where(other => {
      other.size + cluster.size <= limit and are_compatible(other, cluster)
    })

    if partner is some(at) { merged[at].append(cluster) } else { merged.push(cluster) }
  }

  merged
}

// Once a sweep has started a cluster, a round one takes the members nearest to its first, and a
// band takes those that the sweep comes to next. Round ones look better, so they're tried first.
type Shape = round | band

// Tries packing the members from each side, and keeps the compact clusters unless that takes fewer.
fn fewest_clusters(members: Cluster, limit: SparkLimit) -> List<Cluster> {
  claim every size: Int {
    if fit([members], size) { fit(result, size) }
  }

  var best = compact_clusters(members, limit)
  for shape in Shape.all {
    for step in 0..sweep_directions {
      if best.size <= members.size.ceil_div(limit) { return best }
      packed = pack(members, sweep_direction(shape, step), shape, limit)
      if packed.size < best.size { best = packed }
    }
  }

  best
}

// A band's angles are a full circle further on. That only changes how they round, but the rounding
// decides the order of members that are abreast, so links that have been sent depend on it.
fn sweep_direction(shape: Shape, step: Int) -> Vector {
  require 0 <= step < sweep_directions

  steps = if shape is :band { sweep_directions + step } else { step }
  angle = 2.0 * pi * F64(steps) / F64(sweep_directions)
  Vector { x: angle.cos(), y: angle.sin() }
}

// Sweeps across the sky, and fills one cluster at a time. Each starts from the first member left.
fn pack(members: Cluster, direction: Vector, shape: Shape, limit: SparkLimit) -> List<Cluster> {
  claim every size: Int {
    if fit([members], size) { fit(result, size) }
  }

  var packed = List<Cluster>()
  var left = members.sorted_by(member => member.point.dot(direction).ordered_bits())
  while not left.is_empty() {
    invariant every size: Int {
      if fit([members], size) { fit(packed, size) and fit([left], size) }
    }

    first = left.remove(0)
    var near = left.filter(member => can_share_a_rocket(first.dot, member.dot))
    if shape is :round {
      near.sort_by(member => member.point.distance_to(first.point).ordered_bits())
    }

    var cluster: Cluster = [first]
    for member in near {
      invariant every size: Int {
        if fit([members], size) { fit([cluster], size) }
      }

      if cluster.size < limit and are_compatible([member], cluster) { cluster.push(member) }
    }

    taken = Set.of(cluster.map(member => member.index))
    left.retain(member => not taken.has(member.index))
    packed.push(cluster)
  }

  packed
}
