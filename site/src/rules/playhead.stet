// The show's clock, in seconds. It counts up to zero, and runs on while the sparks burn out.

pub const end_time = 6.5

pub type ShowTime = F64 where -10.0 <= it <= end_time

// Other files can't write the time. They can only jump to one, or advance by a frame.
pub type Playhead { pub readonly time: ShowTime }

pub fn Playhead.new() -> Playhead { Playhead { time: 0.0 } }

pub fn Playhead.jump(edit self, to: ShowTime) { @time = to }

// Moves the clock on by one frame. It always stops at zero on its way past, so that even a slow
// screen shows the exact picture.
pub fn Playhead.advance(edit self, seconds: F64) {
  require 0.0 <= seconds <= 1.0
  spec before = old @time
  claim never panics

  // It never runs backward or fast, and it counts down in real seconds as far as zero.
  claim 0.0 <= @time - before <= seconds + 1e-9
  claim if before < 0.0 { @time == min(before + seconds, 0.0) }

  // The picture hangs, and then the show goes on, and is back at full speed within half a second.
  claim if 0.0 <= before <= 0.1 {
    0.03 * seconds - 1e-9 <= @time - before <= 0.25 * seconds + 1e-9
  }

  claim if 0.1 <= before <= 0.5 { @time - before >= 0.2 * seconds - 1e-9 }
  claim if before >= 0.5 { @time == min(before + seconds, end_time) }

  @time = if @time < 0.0 {
    min(@time + seconds, 0.0)
  } else {
    min(@time + seconds * pace(@time), end_time)
  }
}

// The first moment after zero is played in slow motion, to give people time to read the picture.
fn pace(time: F64) -> F64 { min(0.04 + 2.0 * time, 1.0) }

// The number that the countdown shows, until it ends.
pub fn count_at(time: F64) -> Int? {
  if time < 0.0 { (-time).ceil().to_int() } else { none }
}
