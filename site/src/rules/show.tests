import ../art/examples { Example }
import ./drawing { Drawing, Pictures }
import ./sketches { blue_dot, gold_line, red_line }

fn show_of(pictures: Pictures, settings: Settings = Settings {}) -> Show {
  Show.of(Card { pictures, settings }) else panic("there's nothing to show")
}

expect Show.of(Card { pictures: [Drawing(), Drawing()] }) is none

test "each picture has its own sparks, in turn" {
  show = show_of([Example.birthday.drawing(), gold_line(), red_line()])
  expect show.volleys.map(volley => volley.spark_count()) == [1072, 41, 41]
  expect show.volleys[1..].map(volley => volley.rockets[0].ink.name) == ["gold", "red"]
}

test "empty pictures are left out, and the first that isn't has the countdown" {
  settings = Settings { countdown: :ten, gap: :eight }
  show = show_of([Drawing(), gold_line(), Drawing(), blue_dot()], settings)
  expect show.schedule == Schedule { countdown: :ten, gap: :eight, turns: 2 }
  expect show.volleys[0] == Volley(gold_line(), settings)
}

test "a later picture's rockets fit the shortest gap, whatever the countdown" {
  show = show_of([gold_line(), red_line()], Settings { limit: 20, countdown: :ten, gap: :four })
  expect show.volleys[1].rockets.map(rocket => (rocket.cue.lift, rocket.cue.burst))
    == [(-2.9, -1.6), (-2.5, -1.2), (-2.1, -0.8)]
}

test "one number of rockets serves every picture" {
  settings = Settings { countdown: :ten, gap: :four, rocket_count: 3 }
  show = show_of([gold_line(), Drawing(), red_line()], settings)
  expect show.volleys.map(volley => volley.rockets.map(rocket => rocket.cue.burst))
    == [[-3.4, -2.15, -0.9], [-1.6, -1.2, -0.8]]
}
