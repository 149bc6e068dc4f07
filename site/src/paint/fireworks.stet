// Paints a show at one moment. Nothing is kept from frame to frame: each spark is painted where its
// flight puts it, and its trail where it was a little earlier.
import browser
import math { tau }
import ../rules/noise { noise }
import ../rules/rocket { Rocket, Spark }
import ../rules/schedule { Burn, full_burn }
import ../rules/show { Show }
import ../rules/vector { Vector }
import ../rules/volley { Volley }

const ember_color = "#ffc98a"
const flash_seconds = 0.7
const trail_pieces = 3
const glitter_specks = 5

// Seconds from a picture's own zero.
type VolleyTime = F64 where -10.0 <= it <= full_burn

// `time` is on the whole show's clock, and `scale` is the camera's, in pixels for each unit.
pub fn paint_show(pen: CanvasRenderingContext2D, show: Show, time: F64, scale: F64) {
  // At its zero, a picture is painted exactly as it forms, and nothing of any other is.
  claim every turn in 0..show.volleys.size {
    if time == show.schedule.zero(turn) { paint.calls.size == 1 }
  }

  claim before paint(_, volley, own_time, _, _) {
    every turn in 0..show.volleys.size {
      if time == show.schedule.zero(turn) {
        identical(volley, show.volleys[turn]) and own_time == 0.0
      }
    }
  }

  // Every picture's flights keep to the one clock, even if it has to burn faster.
  claim before paint(_, volley, own_time, _, _) {
    any turn in 0..show.volleys.size {
      identical(volley, show.volleys[turn]) and own_time == time - show.schedule.zero(turn)
    }
  }

  for turn, volley in show.volleys {
    invariant every formed in 0..show.volleys.size {
      if time == show.schedule.zero(formed) {
        paint.calls.size == (if formed < turn { 1 } else { 0 })
      }
    }

    (own_time, burn) = (time - show.schedule.zero(turn), show.schedule.burn(turn))
    if -F64(volley.settings.countdown.seconds) <= own_time < burn {
      paint(pen, volley, own_time, burn, scale)
    }
  }
}

fn paint(pen: CanvasRenderingContext2D, volley: Volley, time: VolleyTime, burn: Burn, scale: F64) {
  // Nothing is steered: a disc is only ever put where a flight has carried its rocket or its spark.
  claim before add_disc(_, middle, _) {
    any rocket in volley.rockets { is_flying_at(rocket, middle, time) }
  }

  // No rocket is left out of the picture.
  claim if time == 0.0 { paint_sparks.calls.size == volley.rockets.size }

  // On a small screen, sparks are enlarged so that they don't shrink below a pixel.
  size = max(1.0, 0.55 / scale)

  // Hundreds of flashes at full size would white out the sky.
  reach = min(1.0, 24.0 / F64(volley.rockets.size)).sqrt()
  for rocket in volley.rockets {
    if time < rocket.cue.lift {
      paint_fuse(pen, rocket, time)
    } else {
      paint_ascent(pen, rocket, time)
    }

    if time < rocket.cue.burst { continue }
    paint_flash(pen, rocket, time - rocket.cue.burst, reach)
    paint_trails(pen, rocket, time, burn)
    paint_sparks(pen, rocket, time, burn, size)
    if time > 0.0 { paint_glitter(pen, rocket, time, burn) }
  }
}

// Whether the rocket is at this point on its way up, or one of its sparks is after the burst.
spec fn is_flying_at(rocket: Rocket, point: Vector, time: F64) -> Bool {
  if time < rocket.cue.burst {
    time >= rocket.cue.lift and identical(point, rocket.ascent.position(time))
  } else {
    any spark in rocket.sparks { identical(point, spark.flight.position(time)) }
  }
}

// Rises from 0 to 1 as `time` goes from `from` to `to`.
fn ramp(time: F64, from: F64, to: F64) -> F64 {
  claim if -100.0 <= time <= from and from + 0.1 <= to <= 100.0 { result == 0.0 }

  ((time - from) / (to - from)).clamp(0.0, 1.0)
}

// A number that changes so many times a second, to make things flicker.
fn tick(time: F64, rate: F64) -> Int { (time * rate).floor().to_int_clamped() }

fn speck(pen: CanvasRenderingContext2D, point: Vector, size: F64, opacity: F64) {
  pen.global_alpha = opacity
  pen.fill_rect(point.x - size / 2.0, point.y - size / 2.0, size, size)
}

fn add_disc(pen: CanvasRenderingContext2D, middle: Vector, radius: F64) {
  pen.move_to(middle.x + radius, middle.y)
  pen.arc(middle.x, middle.y, radius, 0, tau)
}

fn paint_fuse(pen: CanvasRenderingContext2D, rocket: Rocket, time: F64) {
  pen.fill_style = ember_color
  for i in 0..5 {
    age = (time * 2.5 + noise(rocket.burst_spot.x, salt: i)).floor_mod(1.0)
    spray = Vector { x: 36.0 * (noise(rocket.burst_spot.y, salt: i) - 0.5), y: 44.0 - 30.0 * age }
    speck(pen, rocket.ascent.origin + spray * age, 2.2, 1.0 - age)
  }
}

// A rocket sheds 70 embers a second, which drift apart and go out.
fn paint_ascent(pen: CanvasRenderingContext2D, rocket: Rocket, time: F64) {
  pen.fill_style = ember_color
  for ember in tick(time - 0.7, 70.0) + 1..=tick(time, 70.0) {
    shed = F64(ember) / 70.0
    if not (rocket.cue.lift <= shed <= rocket.cue.burst) { continue }
    age = ramp(time - shed, 0.0, 0.7)
    drift = Vector { x: 16.0 * (noise(ember, salt: rocket.burst_spot.x) - 0.5), y: -14.0 }
    speck(pen, rocket.ascent.position(shed) + drift * age, 2.4, (1.0 - age).powi(2))
  }

  if time >= rocket.cue.burst { return }
  pen.global_alpha = 1
  pen.fill_style = rocket.ink.color
  pen.begin_path()
  add_disc(pen, rocket.ascent.position(time), 3.2)
  pen.fill()
}

fn paint_flash(pen: CanvasRenderingContext2D, rocket: Rocket, age: F64, reach: F64) {
  if age >= flash_seconds { return }
  (x, y) = (F64(rocket.burst_spot.x), F64(rocket.burst_spot.y))
  radius = (260.0 + 200.0 * age) * reach
  glow = pen.create_radial_gradient(x, y, 0, x, y, radius)
  glow.add_color_stop(0, "white")
  glow.add_color_stop(0.03, "{rocket.ink.color}90")
  glow.add_color_stop(0.14, "{rocket.ink.color}28")
  glow.add_color_stop(0.5, "{rocket.ink.color}0a")
  glow.add_color_stop(1, "{rocket.ink.color}00")
  pen.global_alpha = (1.0 - age / flash_seconds).powi(2)
  pen.fill_style = glow
  pen.fill_rect(x - radius, y - radius, 2.0 * radius, 2.0 * radius)
}

// Trails are long at the burst, and draw in toward zero so that the picture is sharp.
fn paint_trails(pen: CanvasRenderingContext2D, rocket: Rocket, time: F64, burn: Burn) {
  piece_seconds = 0.01 + 0.15 * ramp(-time, 0.0, 0.4) + 0.3 * ramp(time, 0.2, 2.0)
  pen.stroke_style = rocket.ink.color
  for piece in 0..trail_pieces {
    newer = time - F64(piece) * piece_seconds
    opacity = 0.5 * 0.5.powi(piece) * (1.0 - ramp(time, 0.5, 4.0 * (burn / full_burn))).powi(2)
    if newer <= rocket.cue.burst or opacity == 0.0 { return }
    pen.global_alpha = opacity
    pen.line_width = 2.0 - 0.4 * F64(piece)
    pen.begin_path()
    for spark in rocket.sparks {
      from = spark.flight.position(newer)
      to = spark.flight.position(max(newer - piece_seconds, rocket.cue.burst))
      pen.move_to(from.x, from.y)
      pen.line_to(to.x, to.y)
    }

    pen.stroke()
  }
}

// Sparks swell and turn white-hot at zero, and then shrink away.
fn paint_sparks(pen: CanvasRenderingContext2D, rocket: Rocket, time: F64, burn: Burn, size: F64) {
  heat = ramp(time, -0.25, 0.0) - ramp(time, 0.1, 1.0)
  paint_discs(
    pen,
    rocket,
    time,
    burn,
    rocket.ink.color,
    radius: size * (1.7 + 1.1 * heat),
    opacity: 1.0,
  )
  paint_discs(
    pen,
    rocket,
    time,
    burn,
    "white",
    radius: size * (0.8 + 0.3 * heat),
    opacity: 0.3 + 0.4 * heat,
  )
}

fn paint_discs(
  pen: CanvasRenderingContext2D,
  rocket: Rocket,
  time: F64,
  burn: Burn,
  color: Str,
  radius: F64,
  opacity: F64,
) {
  // No spark goes out before it has reached its dot, and each gets a disc of its own.
  claim if -10.0 <= time <= 0.0 { add_disc.calls.size == rocket.sparks.size }
  claim before add_disc(_, middle, _) {
    if -10.0 <= time <= 0.0 {
      rocket.sparks.get(add_disc.calls.size) is some(spark)
        and identical(middle, spark.flight.position(time))
    }
  }

  pen.fill_style = color
  pen.global_alpha = opacity
  pen.begin_path()
  for at, spark in rocket.sparks {
    invariant if -10.0 <= time <= 0.0 { add_disc.calls.size == at }

    left = 1.0 - ramp(time, 0.8, 0.75 * lifetime(spark, burn))
    if left > 0.0 { add_disc(pen, spark.flight.position(time), radius * left) }
  }

  pen.fill()
}

// As a spark dies, the path behind it twinkles.
fn paint_glitter(pen: CanvasRenderingContext2D, rocket: Rocket, time: F64, burn: Burn) {
  for i in 0..glitter_specks {
    pen.fill_style = if i % 2 == 0 { ember_color } else { rocket.ink.color }
    lag = 0.33 * F64(i)
    for spark in rocket.sparks {
      seed = seed_of(spark) + i
      strength = ramp(time - lag, 0.3, 1.1) * ramp(lifetime(spark, burn) - time, 0.0, 2.0)
      twinkle = noise(seed, salt: tick(time + noise(seed), 9.0)).powi(4) * strength
      if twinkle < 0.06 { continue }
      scatter = Vector { x: 5.0 * (noise(seed, salt: -1) - 0.5) * time }
      speck(pen, spark.flight.position(time - lag) + scatter, 1.4 + 1.8 * twinkle, twinkle)
    }
  }
}

fn seed_of(spark: Spark) -> Int { (spark.target.spot.x * 2000 + spark.target.spot.y) * 8 }

fn lifetime(spark: Spark, burn: Burn) -> F64 {
  claim 2.0 <= result <= burn
  claim if burn == full_burn { 3.5 <= result }

  burn - 3.0 * (burn / full_burn) * noise(seed_of(spark), salt: -2)
}

pub fn paint_barges(pen: CanvasRenderingContext2D, volley: Volley) {
  pen.global_alpha = 1
  pen.fill_style = "#020208"
  for rocket in volley.rockets {
    x = rocket.ascent.origin.x
    pen.begin_path()
    for (across, up) in [(-30.0, 1.0), (30.0, 1.0), (24.0, -9.0), (-24.0, -9.0)] {
      pen.line_to(x + across, up)
    }

    pen.fill()
  }
}
