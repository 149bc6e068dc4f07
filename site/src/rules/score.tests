import ./playhead { Playhead }
import ./schedule { Schedule }
import ./show { Settings }
import ./sketches { drawing_of, line }

test "each sound of a show is heard once, in order, at any frame rate" {
  show = Show(drawing_of([line(:red, [(-300, 400)])]), Settings { countdown: :three })
  frame = 1.0 / each(4.0, 30.0, 60.0, 144.0)
  var heard = List<Sound>(), playhead = Playhead(Schedule { countdown: :three })
  while playhead.time < playhead.schedule.end() {
    before = playhead.time
    playhead.advance(frame)
    heard.append(sounds_between(show, before, playhead.time))
  }

  expected: List<Sound> = [:tick, :lift, :tick, :burst(-0.5), :tick, :chime]
  expect heard[..6] == expected
  expect heard[6..].size == 12 and heard[6..].all(sound => sound is :crackle(_))
}
