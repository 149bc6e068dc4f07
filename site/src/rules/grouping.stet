// Deals the dots out into groups, one for each rocket. Any suggestion may be passed in, since the
// rules that a group has to keep are enforced here.
import ./sampling { Dot }
import ./vector { Vector }

pub const lowest_limit = 20
pub const highest_limit = 200

// The most sparks that one rocket may carry.
pub type SparkLimit = Int where lowest_limit <= it <= highest_limit

// No two dots of a group are further apart than this.
pub const max_span = 360

pub fn can_share_a_rocket(a: Dot, b: Dot) -> Bool {
  // A rocket is never asked to mix colors.
  claim if result { a.ink == b.ink }

  // Its reach is the same in every direction, and any two dots of one color within it may share.
  spec width = a.spot.x - b.spot.x
  spec height = a.spot.y - b.spot.y
  claim if a.ink == b.ink { result == (width * width + height * height <= 360 * 360) }

  (across, up) = (Int(a.spot.x) - b.spot.x, Int(a.spot.y) - b.spot.y)
  a.ink == b.ink and across * across + up * up <= max_span * max_span
}

pub type Group { pub readonly dots: List<Dot> }
  claim @dots.size > 0
  claim every a in @dots {
    every b in @dots { can_share_a_rocket(a, b) }
  }

// Cuts a group in two. The first half has the dots that are nearer to `tip`.
pub fn Group.halves(self, tip: Vector) -> (Group, Group) {
  require @dots.size >= 2
  claim is_permutation(result.0.dots + result.1.dots, @dots)
  claim result.0.dots.size == @dots.size / 2

  dots = @dots.sorted_by(dot => dot.spot.point().distance_to(tip).ordered_bits())
  (Group { dots: dots[..dots.size / 2] }, Group { dots: dots[dots.size / 2..] })
}

pub fn Group.admits(self, dot: Dot) -> Bool { @dots.all(other => can_share_a_rocket(other, dot)) }

pub fn Group.add(edit self, dot: Dot) {
  require @admits(dot)

  @dots.push(dot)
}

pub fn Group.remove(edit self, at: Int) -> Dot {
  require @dots.size >= 2, 0 <= at < @dots.size

  @dots.remove(at)
}

// A dot, and the number of the cluster that's suggested for it.
pub data Suggestion { dot: Dot, cluster: Int }

// `clusters` suggests a cluster for each dot. A cluster that breaks a rule is cut into several
// groups, and any other becomes one group.
pub fn deal(dots: [Dot], clusters: [Int], limit: SparkLimit) -> List<Group> {
  require clusters.size == dots.size
  claim is_permutation(result.flat_map(group => group.dots), dots)
  claim every group in result { group.dots.size <= limit }

  var queue = List.filled_by(dots.size, i => Suggestion { dot: dots[i], cluster: clusters[i] })
  prove queue.map(next => next.dot) == dots
  queue.sort_by(next => next.cluster)
  cut_into_groups(queue, limit)
}

fn cut_into_groups(queue: [Suggestion], limit: SparkLimit) -> List<Group> {
  claim result.flat_map(group => group.dots) == queue.map(next => next.dot)
  claim every group in result { group.dots.size <= limit }

  var groups = List<Group>(), start = 0
  while start < queue.size {
    group = first_group(queue[start..], limit)
    start += group.dots.size
    groups.push(group)
  }

  groups
}

// Takes dots from the front of the queue for as long as they belong together.
fn first_group(queue: [Suggestion], limit: SparkLimit) -> Group {
  require queue.size > 0
  claim result.dots.size <= min(limit, queue.size)
  claim result.dots == queue[..result.dots.size].map(next => next.dot)

  var dots: List<Dot> = [queue[0].dot]
  while dots.size < min(limit, queue.size) {
    next = queue[dots.size]
    if next.cluster != queue[0].cluster { break }
    if not dots.all(dot => can_share_a_rocket(dot, next.dot)) { break }
    dots.push(next.dot)
  }

  Group { dots }
}

pub proof fn counts_add_up(groups: [Group], dot: Dot) {
  claim groups.flat_map(it => it.dots).count_of(dot) == groups.sum(it => it.dots.count_of(dot))

  if groups.size > 0 { counts_add_up(groups[..groups.size - 1], dot) }
}
