// Builds the rocket that carries one group of dots.
import ./camera { core_half_width }
import ./drawing { Ink, Spot }
import ./exponential { exponential }
import ./flight { Drag, Flight, aim, coincide }
import ./grouping { Group }
import ./noise { noise }
import ./sampling { Dot, middle_of }
import ./vector { Vector }

const barge_spacing = 150
const rocket_drag = 0.9

// A spark's drag is from 1 to 6.5 times the lowest.
const lowest_drag = 0.6
const drag_log_range = 6.5.ln()

pub type Spark { pub readonly target: Dot, pub readonly flight: Flight }
  // It's on its dot as the countdown ends.
  claim coincide(@flight.position(0.0), @target.spot.point())

// When a rocket leaves its barge, and when it bursts.
pub data Cue { lift: F64, burst: F64 } where -10.0 <= lift and lift + 1.0 <= burst <= -0.5

pub type Rocket {
  pub readonly ink: Ink,
  pub readonly cue: Cue,
  pub readonly ascent: Flight,
  pub readonly burst_spot: Spot,
  pub readonly sparks: List<Spark>,
}
  // It leaves the water on cue, and is at its bursting point when it bursts.
  claim @ascent.origin.y == 0.0 and @ascent.start == @cue.lift
  claim coincide(@ascent.position(@cue.burst), @burst_spot.point())
  // It doesn't burst off the side of any window that has its dots in view.
  claim @burst_spot.x.abs() <= core_half_width
    or any spark in @sparks { @burst_spot.x.abs() <= spark.target.spot.x.abs() }
  // Its sparks all start from there, at that moment, and have the color of their dots.
  claim every spark in @sparks {
    spark.flight.origin == @burst_spot.point() and spark.flight.start == @cue.burst
  }
  claim every spark in @sparks { spark.target.ink == @ink }

pub fn Rocket.new(group: Group, cue: Cue) -> Rocket {
  claim result.targets() == group.dots
  claim identical(result.cue, cue)
  claim never panics

  // So both the climb and the sparks' flights are short enough to aim.
  prove -10.0 <= cue.lift <= -1.0 and -9.0 <= cue.burst
  burst_spot = bursting_point(group.dots)
  ascent = aim(barge_below(burst_spot), burst_spot.point(), rocket_drag, cue.lift, cue.burst)
  var sparks = List<Spark>()
  for at, target in group.dots {
    invariant sparks.size == at and every i in 0..at { sparks[i].target == group.dots[i] }

    sparks.push(spark_for(target, burst_spot, cue.burst))
  }

  Rocket { ink: group.dots[0].ink, cue, ascent, burst_spot, sparks }
}

fn spark_for(target: Dot, from: Spot, burst: F64) -> Spark {
  require -10.0 <= burst <= -0.5
  claim result.target == target
  claim result.flight.origin == from.point() and result.flight.start == burst
  claim never panics
  claim terminates

  drag = spark_drag(target.spot)
  Spark { target, flight: aim(from.point(), target.spot.point(), drag, burst, 0.0) }
}

pub fn Rocket.targets(self) -> List<Dot> { @sparks.map(spark => spark.target) }

// A round group bursts from its middle. A thin one would then be a mere streak, so it bursts from
// one side, and opens like a fan.
fn bursting_point(dots: [Dot]) -> Spot {
  claim result.x.abs() <= core_half_width or any dot in dots { result.x.abs() <= dot.spot.x.abs() }

  middle = middle_of(dots)
  offsets = dots.map(dot => dot.spot.point() - middle)
  angle = offsets.sum(it => 2.0 * it.x * it.y).atan2(offsets.sum(it => it.x * it.x - it.y * it.y))
  lengthwise = Vector { x: (angle / 2.0).cos(), y: (angle / 2.0).sin() }
  below = Vector { x: lengthwise.y, y: -lengthwise.x }
  var aside = below * (0.8 * (spread(offsets, lengthwise) - spread(offsets, below)))

  // At the edge of the picture, the window may have no room on the outer side.
  edge = max(core_half_width, dots.map(dot => Int(dot.spot.x).abs()).max() else 0)
  if (middle.x + aside.x).abs() > F64(edge) { aside.x = -aside.x }
  spot = Spot.nearest(middle + aside)

  // The prover can't follow the angles, so the bound is kept again in whole numbers.
  Spot { x: Int(spot.x).clamp(-edge, edge), y: spot.y }
}

// The standard deviation of the offsets in one direction.
fn spread(offsets: [Vector], direction: Vector) -> F64 {
  (offsets.sum(offset => offset.dot(direction).powi(2)) / F64(offsets.size)).sqrt()
}

// The barges are moored in a row. A rocket comes from one that's a little nearer the middle than
// it's going, so that the rockets fan out.
fn barge_below(spot: Spot) -> Vector {
  mooring = (spot.x * 4 / 5 + barge_spacing / 2).floor_div(barge_spacing)
  Vector { x: F64(mooring * barge_spacing), y: 0.0 }
}

// Light sparks dart out and stop, while heavy ones arc over. So a burst is a blur until they all
// meet the lines at zero, and afterward they sink at different speeds, and the lines fray.
fn spark_drag(spot: Spot) -> Drag {
  lowest_drag * exponential(drag_log_range * noise(spot.x, salt: spot.y))
}
