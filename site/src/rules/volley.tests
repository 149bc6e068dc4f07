import ../art/examples { Example }
import ./camera { Camera }
import ./drawing { Spot, Stroke }
import ./sharing { RocketCount }
import ./sketches { blue_dot, drawing_of, gold_line, largest_scribble, line }
import ./vector { Vector }

fn volley_of(strokes: [Stroke], limit: SparkLimit = 90, countdown: Countdown = :five) -> Volley {
  Volley(drawing_of(strokes), Settings { limit, countdown })
}

// The spots that the sparks are at as the countdown ends, in order.
fn spots_at_zero(volley: Volley) -> List<(Int, Int)> {
  sparks = volley.rockets.flat_map(rocket => rocket.sparks)
  spots = sparks.map(spark => Spot.nearest(spark.flight.position(0.0)))
  spots.map(spot => (Int(spot.x), Int(spot.y))).sorted()
}

expect volley_of([]).rockets.is_empty()

test "at zero there's one spark on each dot of a line" {
  volley =
    volley_of([line(:red, [(0, 200), (413, 200)])], limit: 20, countdown: each(Countdown.all))
  expect volley.rockets.size == 3 and volley.spark_count() == 60
  expect spots_at_zero(volley) == List.filled_by(60, i => (7 * i, 200))
}

test "the bursts are spread evenly, and each rocket climbs for the same time" {
  volley = volley_of([line(:red, [(0, 200), (413, 200)])], limit: 20)
  expect volley.rockets.map(rocket => (rocket.cue.lift, rocket.cue.burst))
    == [(-4.7, -2.4), (-3.9, -1.6), (-3.1, -0.8)]
}

test "a square bursts from its middle, and a level line from below" {
  square = line(:blue, [(300, 400), (440, 400), (440, 540), (300, 540), (300, 400)])
  rocket = volley_of([square]).rockets[0]
  expect rocket.burst_spot == Spot { x: 370, y: 470 }
  expect rocket.ascent.origin == Vector { x: 300.0, y: 0.0 }

  // Its 21 dots have a standard deviation of 42.4, and 0.8 of that is 34.
  level = line(:blue, [(-70, 400), (70, 400)])
  expect volley_of([level]).rockets[0].burst_spot == Spot { x: 0, y: 366 }
}

test "an upright line at the window's edge bursts in view, and from beside the line" {
  x = each(-688, 688)
  upright = line(:blue, [(x, 300), (x, 640)])
  burst = volley_of([upright]).rockets[0].burst_spot
  expect 0.0 < Camera(1400, 1033, [drawing_of([upright])]).to_screen(burst.point()).x < 1400.0
  expect burst.x.abs() < 640
}

test "every rocket bursts in view" (stroke: Stroke, settings: Settings, is_tall: Bool) {
  drawing = drawing_of([stroke])
  camera = if is_tall { Camera(390, 800, [drawing]) } else { Camera(1280, 600, [drawing]) }
  for rocket in Volley(drawing, settings).rockets {
    pixel = camera.to_screen(rocket.burst_spot.point())
    expect 0.0 < pixel.x < camera.width and 0.0 < pixel.y < camera.shore
  }
}

test "the picture hangs at zero, and then droops" (stroke: Stroke, settings: Settings) {
  for rocket in Volley(drawing_of([stroke]), settings).rockets {
    for spark in rocket.sparks {
      dot = spark.target.spot.point()

      // This is as far as the clock gets in the first third of a second.
      expect spark.flight.position(0.019).distance_to(dot) < 7.0
      expect spark.flight.position(6.0).y < dot.y - 20.0
    }
  }
}

test "a spark that's thrown far upward is sinking too, before the first ones go out" {
  // A lone dot shares the last rocket with a patch that's 350 below it. Its place sets its drag.
  patch = List.filled_by(19, x => Dot { spot: Spot { x, y: 200 }, ink: :red })
  lone = Dot { spot: Spot { x: each(0..40), y: 550 }, ink: :red }
  [group] = deal(patch + [lone], List.filled(20, 0), 20) else panic("they fit in one rocket")
  for spark in Rocket(group, cue_for(1, 2, :three)).sparks {
    expect spark.flight.position(0.019).distance_to(spark.target.spot.point()) < 7.0
    expect spark.flight.position(3.5).y < spark.flight.position(3.0).y - 5.0
  }
}

test "the largest drawing makes a volley" {
  set_time_limit(120s)
  settings = Settings { limit: each(20, 200), rocket_count: each(none, some(1), some(120)) }
  volley = Volley(largest_scribble(), settings)
  dots = sample(largest_scribble())
  expect spots_at_zero(volley) == dots.map(dot => (Int(dot.spot.x), Int(dot.spot.y))).sorted()
}

// This changes if a dot moves to another rocket, or a rocket to another cue or bursting point.
fn digest(volley: Volley) -> Int {
  var sum = 0
  for rocket in volley.rockets {
    spots = [rocket.burst_spot] + rocket.targets().map(dot => dot.spot)
    for spot in spots {
      sum = (31 * sum + 2000 * Int(spot.x) + spot.y).floor_mod(1_000_000_007)
    }
  }

  sum
}

test "with no number of rockets, the examples are planned as they were before there was one" {
  (limit, digests) = each(
    (20, [11148236, 662286515, 892343878, 275131344]),
    (90, [755946199, 59142753, 892618237, 167755669]),
  )

  expect Example.all.map(example => digest(Volley(example.drawing(), Settings { limit })))
    == digests
}

fn sizes(volley: Volley) -> List<Int> { volley.rockets.map(rocket => Int(rocket.sparks.size)) }
fn bursts(volley: Volley) -> List<F64> { volley.rockets.map(rocket => rocket.cue.burst) }

test "a frame is packed as it always was, though a sweep meets a whole side of it at once" {
  corners = [(-315, 200), (315, 200), (315, 690), (-315, 690), (-315, 200)]
  volley = Volley(drawing_of([line(:gold, corners)]), Settings { rocket_count: 1 })
  expect sizes(volley) == [67, 72, 71, 52, 58] and digest(volley) == 468595771
}

fn is_unbroken(rocket: Rocket) -> Bool {
  xs = rocket.targets().map(dot => Int(dot.spot.x)).sorted()
  xs == List.filled_by(xs.size, i => xs[0] + 7 * i)
}

test "forty rockets share the cake's sparks, and burst evenly in the usual time" {
  volley = Volley(Example.birthday.drawing(), Settings { rocket_count: 40 })
  expect volley.rockets.size == 40 and volley.spark_count() == 1072
  expect sizes(volley).all(size => size >= 10)
  expect bursts(volley)[0] == -2.4 and bursts(volley)[39] == -0.8
  for index, burst in bursts(volley) {
    expect (burst + 2.4 - 1.6 * F64(index) / 39.0).abs() < 0.001
  }
}

test "five rockets each carry an unbroken stretch of a line" {
  volley = Volley(gold_line(), Settings { limit: 20, countdown: :three, rocket_count: 5 })
  expect bursts(volley) == [-1.6, -1.4, -1.2, -1.0, -0.8]
  expect volley.rockets.all(rocket => rocket.sparks.size >= 4 and is_unbroken(rocket))
}

test "a line can go up in one rocket, or in one for each spark" {
  one = Volley(gold_line(), Settings { rocket_count: 1 })
  expect sizes(one) == [41] and bursts(one) == [-2.4]
  expect sizes(Volley(gold_line(), Settings { rocket_count: 41 })) == List.filled(41, 1)
}

test "a long line can go up in fewer rockets than the page would choose, and in even stretches" {
  // Its 261 dots need six rockets, and filling five of those would leave one dot for the last.
  drawing = drawing_of([line(:red, [(-910, 200), (910, 200)])])
  expect Volley(drawing, Settings {}).rockets.size == 8
  rocket_count = each(6..=8)
  volley = Volley(drawing, Settings { rocket_count })
  expect volley.rockets.size == rocket_count and volley.rockets.all(rocket => is_unbroken(rocket))
  expect sizes(volley).all(size => size >= 20)
}

test "a number that the rules forbid gives the nearest that they allow" {
  wide = drawing_of([line(:red, [(-500, 200)]), line(:red, [(500, 200)])])
  two_colors = drawing_of(gold_line().strokes + blue_dot().strokes)
  (drawing, limit, asked, fired) = each(
    (gold_line(), 20, 2, 3),
    (two_colors, 90, 1, 2),
    (wide, 90, 1, 2),
    (Example.birthday.drawing(), 90, 5, 16),
    (gold_line(), 90, 42, 41),
    (blue_dot(), 90, 120, 1),
    (Drawing(), 90, 40, 0),
  )

  expect Volley(drawing, Settings { limit, rocket_count: asked }).rockets.size == fired
}

test "any number from the fewest up to one for each spark is met" (
  strokes: List<Stroke>,
  limit: SparkLimit,
  rocket_count: RocketCount,
) {
  set_time_limit(120s)
  drawing = drawing_of(strokes[..min(strokes.size, 3)])
  fewest = Volley(drawing, Settings { limit, rocket_count: 1 }).rockets.size
  volley = Volley(drawing, Settings { limit, rocket_count })
  expect fewest <= Volley(drawing, Settings { limit }).rockets.size
  expect volley.rockets.size == max(fewest, min(rocket_count, sample(drawing).size))
}
