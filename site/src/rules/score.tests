import ./card { Card }
import ./drawing { Pictures }
import ./playhead { Playhead }
import ./settings { Settings }
import ./sketches { drawing_of, line }

fn listen_to(pictures: Pictures, settings: Settings, frame: F64) -> List<Sound> {
  show = Show.of(Card { pictures, settings }) else panic("there's nothing to hear")
  var heard = List<Sound>(), playhead = Playhead(show.schedule)
  while playhead.time < show.schedule.end() {
    before = playhead.time
    playhead.advance(frame)
    heard.append(sounds_between(show, before, playhead.time))
  }

  heard
}

test "each sound of a show is heard once, in order, at any frame rate" {
  frame = 1.0 / each(4.0, 30.0, 60.0, 144.0)
  heard =
    listen_to([drawing_of([line(:red, [(-300, 400)])])], Settings { countdown: :three }, frame)
  expected: List<Sound> = [:tick, :lift, :tick, :burst(-0.5), :tick, :chime]
  expect heard[..6] == expected
  expect heard[6..].size == 12 and heard[6..].all(sound => sound is :crackle(_))
}

test "each later picture gets three ticks and a chime, and only its own crackle follows that" {
  frame = 1.0 / each(4.0, 30.0, 144.0)
  settings = each(Settings { gap: :four }, Settings { gap: :six }, Settings { gap: :eight })
  heard = listen_to([-300, 300, 0].map(x => drawing_of([line(:red, [(x, 400)])])), settings, frame)
  expected: List<Sound> = [
    :tick, :lift, :tick, :tick, :burst(-0.5), :tick, :tick, :chime,
    :tick, :lift, :tick, :burst(0.5), :tick, :chime,
    :tick, :lift, :tick, :burst(0.0), :tick, :chime,
  ]

  expect heard.filter(sound => sound is not :crackle(_)) == expected
  expect heard.find_last_where(sound => sound == :chime) == heard.size - 13
}
