import ./settings { Gap }

test "at any frame rate, the show stops on each zero once, lingers there, and ends" {
  frame = 1.0 / each(4.0, 5.0, 24.0, 60.0, 144.0)
  (gap, turns) = (each(Gap.all), each(1, 2, 5))
  var playhead = Playhead(Schedule { countdown: :three, gap, turns })
  var times: List<F64> = [playhead.time]
  while playhead.time < playhead.schedule.end() {
    playhead.advance(frame)
    times.push(playhead.time)
  }

  for turn in 0..turns {
    zero = F64(turn * gap.seconds)
    expect times.count(time => time == zero) == 1
    expect F64(times.count(time => zero <= time < zero + 0.3)) * frame > 1.0
  }

  expect F64(times.size) * frame < 12.0 + F64((turns - 1) * (gap.seconds + 2))
}
