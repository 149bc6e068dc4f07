// A volley is one picture's timed rockets. show.stet fires several of these in turn.
import ./clustering
import ./drawing { Drawing }
import ./grouping { Group, SparkLimit, can_share_a_rocket, counts_add_up, deal }
import ./noise { noise }
import ./rocket { Cue, Rocket }
import ./sampling { Dot, sample }
import ./settings { Countdown, Settings }
import ./sharing { are_within, share_out }

pub type Volley { pub readonly settings: Settings, pub readonly rockets: List<Rocket> }
  // No rocket is empty, or over its limit.
  claim every rocket in @rockets { 1 <= rocket.sparks.size <= @settings.limit }
  // A rocket's sparks are bound for dots of one color that are near each other.
  claim every rocket in @rockets {
    every a in rocket.targets() {
      every b in rocket.targets() { can_share_a_rocket(a, b) }
    }
  }
  // Every rocket lifts and bursts while the countdown is running.
  claim every rocket in @rockets {
    -F64(@settings.countdown.seconds) <= rocket.cue.lift < rocket.cue.burst < 0.0
  }
  claim every rocket in @rockets {
    -F64(@settings.countdown.first_burst) / 1000.0 <= rocket.cue.burst
  }
  claim every rocket in @rockets {
    rocket.cue.burst <= -F64(@settings.countdown.last_burst) / 1000.0
  }

pub fn Volley.new(drawing: Drawing, settings: Settings) -> Volley {
  // Each dot gets exactly one spark, and there are no other sparks.
  claim is_permutation(result.rockets.flat_map(rocket => rocket.targets()), sample(drawing))
  claim result.settings == settings
  claim is_right_rocket_count(result.rockets.size, sample(drawing), settings)

  // Every drawing gets a volley.
  claim never panics
  claim terminates

  dots = sample(drawing)
  groups = groups_for(dots, settings)
  in_order = groups.sorted_by(firing_rank)
  proof reordering_keeps_the_dots(in_order, groups)
  var rockets = List<Rocket>()
  for index, group in in_order {
    invariant rockets.flat_map(it => it.targets()) == in_order[..index].flat_map(it => it.dots)

    rockets.push(Rocket(group, cue_for(index, groups.size, settings.countdown)))
  }

  Volley { settings, rockets }
}

pub fn Volley.spark_count(self) -> Int { @rockets.sum(rocket => rocket.sparks.size) }

// The rules of a group come first, so there may be more or fewer than the settings ask for.
fn groups_for(dots: [Dot], settings: Settings) -> List<Group> {
  claim is_permutation(result.flat_map(group => group.dots), dots)
  claim are_within(result, settings.limit)
  claim is_right_rocket_count(result.size, dots, settings)

  limit = settings.limit
  usual = usual_groups(dots, limit)
  rocket_count = settings.rocket_count else return usual
  groups = if usual.size <= rocket_count {
    usual
  } else {
    deal(dots, clustering.suggest_fewest(dots, limit), limit)
  }

  share_out(groups, rocket_count)
}

fn usual_groups(dots: [Dot], limit: SparkLimit) -> List<Group> {
  deal(dots, clustering.suggest_compact(dots, limit), limit)
}

// A picture only falls short of the number if it runs out of dots, and only goes over it if the
// page would have chosen more.
pub spec fn is_right_rocket_count(rockets: Int, dots: [Dot], settings: Settings) -> Bool {
  usual = usual_groups(dots, settings.limit).size
  match settings.rocket_count {
    none => rockets == usual
    some(asked) => rockets == min(asked, dots.size) or (usual > asked and rockets > asked)
  }
}

// The rockets go up in a scattered order, so that the picture isn't given away too soon.
fn firing_rank(group: Group) -> u64 {
  noise(group.dots[0].spot.y, salt: group.dots[0].spot.x).ordered_bits()
}

// The cue for the rocket at this index in the firing order. The bursts come at an even pace.
fn cue_for(index: Int, rocket_count: Int, countdown: Countdown) -> Cue {
  require 0 <= index < rocket_count
  claim -F64(countdown.seconds) <= result.lift
  claim -F64(countdown.first_burst) / 1000.0 <= result.burst
  claim result.burst <= -F64(countdown.last_burst) / 1000.0
  claim never panics

  // The product is an i128, so that it fits however many rockets there are.
  delay = Int(i128(countdown.first_burst - countdown.last_burst) * index / max(rocket_count - 1, 1))
  burst = delay - countdown.first_burst
  Cue { lift: F64(burst - countdown.climb) / 1000.0, burst: F64(burst) / 1000.0 }
}

proof fn reordering_keeps_the_dots(a: [Group], b: [Group]) {
  require is_permutation(a, b)
  claim is_permutation(a.flat_map(it => it.dots), b.flat_map(it => it.dots))

  prove every dot: Dot {
    a.flat_map(it => it.dots).count_of(dot) == b.flat_map(it => it.dots).count_of(dot)
  } by {
    // On each side, a dot's count is the sum of its counts in the groups.
    counts_add_up(a, dot)
    counts_add_up(b, dot)  // The same goes for the other order.

    // The order of a sum doesn't matter.
    permutation_sum(a, b, it => it.dots.count_of(dot))
  }
}
