// The show's clock, in seconds. It counts up to each zero, and runs on while the sparks burn out.
import ./schedule { Schedule }

// Other files can't write the time. They can only jump to one, or advance by a frame.
pub type Playhead { pub readonly schedule: Schedule, pub readonly time: F64 }
  claim @schedule.start() <= @time <= @schedule.end()

pub fn Playhead.new(schedule: Schedule) -> Playhead {
  Playhead { schedule, time: schedule.start() }
}

pub fn Playhead.jump(edit self, to: F64) {
  require @schedule.start() <= to <= @schedule.end()

  @time = to
}

// Moves the clock on by one frame. It always stops at a zero on its way past, so that even a slow
// screen shows the exact picture.
pub fn Playhead.advance(edit self, seconds: F64) {
  require 0.0 <= seconds <= 1.0
  spec before = old @time
  claim never panics
  claim @schedule == old @schedule

  // It never runs backward or fast, and it counts down in real seconds as far as the first zero.
  claim 0.0 <= @time - before <= seconds + 1e-9
  claim if before < 0.0 { @time == min(before + seconds, 0.0) }

  // No picture is skipped.
  claim every turn in 0..@schedule.turns { not (before < @schedule.zero(turn) < @time) }

  // Each picture hangs, and then the show goes on, and is back at full speed within half a second.
  claim every turn in 0..@schedule.turns {
    if 0.0 <= before - @schedule.zero(turn) <= 0.1 {
      0.03 * seconds - 1e-9 <= @time - before <= 0.25 * seconds + 1e-9
    }
  }

  claim every turn in 0..@schedule.turns {
    if 0.1 <= before - @schedule.zero(turn) <= 0.5 { @time - before >= 0.2 * seconds - 1e-9 }
  }

  claim every turn in 1..@schedule.turns {
    if @schedule.zero(turn - 1) + 0.5 <= before < @schedule.zero(turn) {
      @time == min(before + seconds, @schedule.zero(turn))
    }
  }

  claim if before >= @schedule.last_zero() + 0.5 { @time == min(before + seconds, @schedule.end()) }

  stop = @schedule.next_zero(@time) else @schedule.end()
  if @time < 0.0 {
    @time = min(@time + seconds, stop)
    return
  }

  latest = @schedule.turn_at(@time)
  zero = @schedule.zero(latest)

  // The zeros are at least 4 seconds apart, so only the latest one's slow motion applies.
  prove zero + 4.0 <= stop <= @schedule.end()
  prove @schedule.start() <= 0.0 <= @time <= stop
  prove every turn in 0..@schedule.turns {
    if turn < latest { @schedule.zero(turn) + 4.0 <= zero }
  }

  prove every turn in 0..@schedule.turns {
    if turn > latest { stop <= @schedule.zero(turn) and @time < stop }
  }

  prove every turn in 0..@schedule.turns {
    if 0.0 <= @time - @schedule.zero(turn) <= 0.5 { turn == latest }
  }

  @time = min(played_on(@time, zero, seconds), stop)
}

// The first moment after a zero is played in slow motion, to give people time to read the picture.
fn played_on(time: F64, zero: F64, seconds: F64) -> F64 {
  proved require 0.0 <= zero <= time <= 40.0, 0.0 <= seconds <= 1.0
  claim time <= result <= 42.0
  claim 0.0 <= result - time <= seconds + 1e-9
  claim if time - zero <= 0.1 {
    0.03 * seconds - 1e-9 <= result - time <= 0.25 * seconds + 1e-9
  }

  claim if 0.1 <= time - zero <= 0.5 {
    result - time >= 0.2 * seconds - 1e-9 and result <= zero + 2.0
  }

  claim if zero + 0.5 <= time { result == time + seconds }

  time + seconds * min(0.04 + 2.0 * (time - zero), 1.0)
}
