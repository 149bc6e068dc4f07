expect [-5.0, -4.01, -4.0, -0.01].map(time => count_at(time) else 0) == [5, 5, 4, 1]
expect count_at(0.0) is none

test "at any frame rate, the show stops on zero once, lingers there, and ends" {
  frame = 1.0 / each(4.0, 24.0, 60.0, 144.0)
  var playhead = Playhead()
  playhead.jump(-3.0)
  var times: List<F64> = [playhead.time]
  while playhead.time < end_time {
    playhead.advance(frame)
    times.push(playhead.time)
  }

  expect times.count(time => time == 0.0) == 1
  expect F64(times.count(time => 0.0 <= time < 0.3)) * frame > 1.0
  expect F64(times.size) * frame < 12.0
}
