import ../art/examples { Example }
import ./sketches { blue_dot, gold_line, red_line }

fn program_of(pictures: Pictures, settings: Settings = Settings {}) -> Program {
  Program.of(pictures, settings) else panic("there's nothing to show")
}

expect Program.of([Drawing(), Drawing()], Settings {}) is none

test "each picture has its own sparks, in turn" {
  program = program_of([Example.birthday.drawing(), gold_line(), red_line()])
  expect program.volleys.map(volley => volley.spark_count()) == [1072, 41, 41]
  expect program.volleys[1..].map(volley => volley.rockets[0].ink.name) == ["gold", "red"]
}

test "empty pictures are left out, and the first that isn't has the countdown" {
  settings = Settings { countdown: :ten, gap: :eight }
  program = program_of([Drawing(), gold_line(), Drawing(), blue_dot()], settings)
  expect program.schedule == Schedule { countdown: :ten, gap: :eight, turns: 2 }
  expect program.volleys[0] == Volley(gold_line(), settings)
}

test "a later picture's rockets fit the shortest gap, whatever the countdown" {
  program =
    program_of([gold_line(), red_line()], Settings { limit: 20, countdown: :ten, gap: :four })
  expect program.volleys[1].rockets.map(rocket => (rocket.cue.lift, rocket.cue.burst))
    == [(-2.9, -1.6), (-2.5, -1.2), (-2.1, -0.8)]
}

test "one number of rockets serves every picture" {
  settings = Settings { countdown: :ten, gap: :four, rocket_count: 3 }
  program = program_of([gold_line(), Drawing(), red_line()], settings)
  expect program.volleys.map(volley => volley.rockets.map(rocket => rocket.cue.burst))
    == [[-3.4, -2.15, -0.9], [-1.6, -1.2, -0.8]]
}
