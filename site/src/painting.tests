// Looks at the pixels of a show, from the burst to the last of the glitter.
import test_tabs { BrowserTab }
import ./art/examples { Example }
import ./page { brightness_at, color_at, expect_sparks_of, light_fuse, stop_at }
import ./rules/card { Card }
import ./rules/drawing { Stroke }
import ./rules/grouping { SparkLimit }
import ./rules/settings { Settings }
import ./rules/sketches { blue_patch, drawing_of, line }
import ./rules/volley { Volley }

with test_tabs

fn watch(strokes: [Stroke], limit: SparkLimit = 200) -> (BrowserTab, Volley) {
  card = Card { pictures: [drawing_of(strokes)], settings: Settings { limit } }
  (light_fuse(card), Volley(card.pictures[0], card.settings))
}

// One blue rocket carries the 120 sparks of this square. It bursts from the middle at -2.4 s.
fn watch_a_square() -> (BrowserTab, Volley) {
  corners = [(-105, 400), (105, 400), (105, 610), (-105, 610), (-105, 400)]
  watch([line(:blue, corners)])
}

test "each spark is painted where its flight has carried it, before zero and after" {
  set_time_limit(120s)
  (tab, volley) = watch_a_square()
  for hundredths in [-220, -180, -120, -60, -20, 0, 50, 100] {
    expect_sparks_of(volley, tab, hundredths)
  }
}

test "no spark is left out of a picture that has many rockets and colors" {
  set_time_limit(120s)
  (tab, volley) = watch(Example.birthday.drawing().strokes, limit: 20)
  expect volley.rockets.size > 50
  expect_sparks_of(volley, tab, 0)
}

test "a spark's trail lies along its flight" {
  set_time_limit(120s)
  (tab, volley) = watch_a_square()
  for hundredths in [-180, -60] {
    time = stop_at(tab, hundredths)
    for spark in volley.rockets[0].sparks {
      expect brightness_at(tab, spark.flight.position(time - 0.12)) > 110
    }
  }
}

test "a dot is dark until a spark comes near it" {
  set_time_limit(120s)
  (tab, volley) = watch_a_square()
  sparks = volley.rockets[0].sparks
  for hundredths in [-220, -180, -120] {
    time = stop_at(tab, hundredths)
    paths = sparks.flat_map(spark => {
      List.filled_by(50, i => spark.flight.position(max(time - F64(i) / 100.0, -2.4)))
    })

    dots = sparks.map(spark => spark.target.spot.point())
    unreached = dots.filter(dot => paths.all(point => point.distance_to(dot) > 10.0))
    expect unreached.size >= 10
    for dot in unreached { expect brightness_at(tab, dot) < 100 }
  }
}

// The heights at which there's glitter, on three lines down the sky. Only glitter is warm in a
// blue show, once its rockets' embers have gone out.
fn glitter_at(tab: BrowserTab, hundredths: Int) -> List<Int> {
  _ = stop_at(tab, hundredths)
  var heights = List<Int>()
  for y in 200..640 by 2 {
    for x in [-30, 0, 30] {
      color = color_at(tab, x, y)
      if color.r > 60 and color.r > color.b { heights.push(y) }
    }
  }

  heights
}

test "the picture droops into glitter, which sinks and goes out" {
  set_time_limit(120s)
  (tab, _) = watch(blue_patch().strokes)
  (early, late) = (glitter_at(tab, 300), glitter_at(tab, 450))
  expect early.size >= 5 and late.size >= 5
  expect late.sum() / late.size < early.sum() / early.size - 20
  expect glitter_at(tab, 0) == [] and glitter_at(tab, 650) == []
}
