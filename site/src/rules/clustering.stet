// Suggests which dots should share a rocket. This only has to make the groups look good, since
// grouping.stet enforces the rules on whatever it suggests.
import math { pi }
import ./drawing { Ink }
import ./grouping { SparkLimit, can_share_a_rocket }
import ./sampling { Dot }
import ./vector { Vector }

const cut_directions = 6
const settling_rounds = 6
const sweep_directions = 12

// A cut is judged by the sum of squared distances from each dot to the middle of its side. One
// that needs an extra rocket has to lower that sum by this much.
const rocket_price = 400_000.0

// A dot, with its position in the list that's being clustered.
data Member { index: Int, dot: Dot, point: Vector }

type Cluster = List<Member>

// Returns the number of a cluster for each dot. A thrifty suggestion gives up some of its looks to
// have as few clusters as can be found.
pub fn suggest(dots: [Dot], limit: SparkLimit, is_thrifty: Bool = false) -> List<Int> {
  claim result.size == dots.size
  claim never panics
  claim terminates

  everyone = List.filled_by(dots.size, index => {
    Member { index, dot: dots[index], point: dots[index].spot.point() }
  })

  var numbers = List.filled(dots.size, 0), count = 0
  for ink in Ink.all {
    members = everyone.filter(member => member.dot.ink == ink)
    var clusters = split_until_small(members, limit)
    for _ in 0..settling_rounds {
      invariant fit(clusters, dots.size)

      settle(edit clusters, limit)
    }

    clusters = merge_neighbors(clusters, limit)
    if is_thrifty { clusters = fewest_clusters(clusters, members, limit) }
    for cluster in clusters {
      for member in cluster { numbers[member.index] = count }
      count += 1
    }
  }

  numbers
}

// Whether every member's index is a position in a list of this size.
spec fn fit(clusters: [Cluster], size: Int) -> Bool {
  every cluster in clusters {
    every member in cluster { 0 <= member.index < size }
  }
}

fn split_until_small(take members: Cluster, limit: SparkLimit) -> List<Cluster> {
  claim every size: Int {
    if fit([members], size) { fit(result, size) }
  }

  claim never panics
  claim terminates

  spec everyone = members
  var small = List<Cluster>(), waiting: List<Cluster> = [members]
  while waiting.pop() is some(cluster) {
    invariant every size: Int {
      if fit([everyone], size) { fit(small, size) and fit(waiting, size) }
    }

    // This is how many more times the loop would run if it cut everything down to single dots.
    decreases waiting.sum(it => max(2 * it.size - 1, 1))

    if cluster.is_empty() { continue }
    if cluster.size <= limit and are_compatible(cluster, cluster) {
      small.push(cluster)
    } else {
      cut = best_cut(cluster, limit)
      waiting.push(copy cut.members[..cut.at])
      waiting.push(copy cut.members[cut.at..])
    }
  }

  small
}

fn are_compatible(some_members: [Member], others: [Member]) -> Bool {
  some_members.all(a => others.all(b => can_share_a_rocket(a.dot, b.dot)))
}

// A straight cut through a cluster, which has the members before `at` on one side.
data Cut { members: Cluster, at: Int, cost: F64 }

fn best_cut(cluster: [Member], limit: SparkLimit) -> Cut {
  require cluster.size >= 2
  claim 1 <= result.at < cluster.size and result.members.size == cluster.size
  claim every size: Int {
    if fit([cluster], size) { fit([result.members], size) }
  }

  var best = cut_across(cluster, 0.0, limit)
  for step in 1..cut_directions {
    cut = cut_across(cluster, pi * F64(step) / F64(cut_directions), limit)
    if cut.cost < best.cost { best = cut }
  }

  best
}

fn cut_across(cluster: [Member], angle: F64, limit: SparkLimit) -> Cut {
  require cluster.size >= 2
  claim 1 <= result.at < cluster.size and result.members.size == cluster.size
  claim every size: Int {
    if fit([cluster], size) { fit([result.members], size) }
  }

  direction = Vector { x: angle.cos(), y: angle.sin() }
  members = cluster.sorted_by(member => member.point.dot(direction).ordered_bits())
  total = sum_of(members)
  var before = Vector {}, best_at = 1, best_cost = F64.infinity()
  for at in 1..members.size {
    before += members[at - 1].point
    cost = side_cost(before, at, limit) + side_cost(total - before, members.size - at, limit)
    if cost < best_cost { (best_at, best_cost) = (at, cost) }
  }

  Cut { members, at: best_at, cost: best_cost }
}

// The squared distances to a side's middle add up to Σ|p|² - |Σp|²/n. The first term is the same
// for every cut, so it's left out.
fn side_cost(sum: Vector, count: Int, limit: SparkLimit) -> F64 {
  rocket_price * F64(count.ceil_div(limit)) - sum.dot(sum) / F64(count)
}

fn sum_of(members: [Member]) -> Vector {
  var sum = Vector {}
  for member in members { sum += member.point }
  sum
}

// Straight cuts leave some dots nearer to another cluster's middle, so move those that can go.
fn settle(edit clusters: List<Cluster>, limit: SparkLimit) {
  claim every size: Int {
    if fit(old clusters, size) { fit(clusters, size) }
  }

  middles = clusters.map(cluster => sum_of(cluster) / F64(cluster.size))
  for home in 0..clusters.size {
    for i in reverse 0..clusters[home].size {
      member = clusters[home][i]
      nearest = nearest_to(member.point, middles)
      if nearest == home or clusters[home].size == 1 { continue }
      if clusters[nearest].size < limit and are_compatible([member], clusters[nearest]) {
        _ = clusters[home].swap_remove(i)
        clusters[nearest].push(member)
      }
    }
  }
}

fn nearest_to(point: Vector, middles: [Vector]) -> Int {
  var nearest = 0, least = F64.infinity()
  for i, middle in middles {
    distance = point.distance_to(middle)
    if distance < least { (nearest, least) = (i, distance) }
  }

  nearest
}

// Joins clusters that one rocket could carry together.
fn merge_neighbors(take clusters: List<Cluster>, limit: SparkLimit) -> List<Cluster> {
  claim every size: Int {
    if fit(clusters, size) { fit(result, size) }
  }

  var merged = List<Cluster>()
  for cluster in take clusters {
    partner = merged.find_where(other => {
      other.size + cluster.size <= limit and are_compatible(other, cluster)
    })

    if partner is some(at) { merged[at].append(cluster) } else { merged.push(cluster) }
  }

  merged
}

// Tries packing the members from each side, and keeps `usual` unless that takes fewer clusters.
// Round ones look better, so they're tried first.
fn fewest_clusters(
  take usual: List<Cluster>,
  members: Cluster,
  limit: SparkLimit,
) -> List<Cluster> {
  claim every size: Int {
    if fit(usual, size) and fit([members], size) { fit(result, size) }
  }

  var best = usual
  for step in 0..2 * sweep_directions {
    if best.size <= members.size.ceil_div(limit) { break }
    angle = 2.0 * pi * F64(step) / F64(sweep_directions)
    packed =
      pack(members, Vector { x: angle.cos(), y: angle.sin() }, step < sweep_directions, limit)
    if packed.size < best.size { best = packed }
  }

  best
}

// Sweeps across the sky, and fills one cluster at a time. Each starts from the first member that's
// left. A round one then takes those nearest to it, and any other those that come next.
fn pack(members: Cluster, direction: Vector, is_round: Bool, limit: SparkLimit) -> List<Cluster> {
  claim every size: Int {
    if fit([members], size) { fit(result, size) }
  }

  var packed = List<Cluster>()
  var left = members.sorted_by(member => member.point.dot(direction).ordered_bits())
  while not left.is_empty() {
    invariant every size: Int {
      if fit([members], size) { fit(packed, size) and fit([left], size) }
    }

    first = left.remove(0)
    var near = left.filter(member => can_share_a_rocket(first.dot, member.dot))
    if is_round {
      near.sort_by(member => member.point.distance_to(first.point).ordered_bits())
    }

    var cluster: Cluster = [first]
    for member in near {
      invariant every size: Int {
        if fit([members], size) { fit([cluster], size) }
      }

      if cluster.size < limit and are_compatible([member], cluster) { cluster.push(member) }
    }

    taken = Set.of(cluster.map(member => member.index))
    left.retain(member => not taken.has(member.index))
    packed.push(cluster)
  }

  packed
}
