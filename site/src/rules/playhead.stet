// The show's clock, in seconds. It counts up to zero, and runs on while the sparks burn out.

pub const end_time = 6.5

// Moves the clock on by one frame. It always stops at zero on its way past, so that even a slow
// screen shows the exact picture.
pub fn advance(time: F64, seconds: F64) -> F64 {
  require -10.0 <= time <= end_time, 0.0 <= seconds <= 1.0
  claim time <= result <= end_time
  claim if time < 0.0 { result == min(time + seconds, 0.0) }

  if time < 0.0 { return min(time + seconds, 0.0) }
  min(time + seconds * pace(time), end_time)
}

// The first moment after zero is played in slow motion, to give people time to read the picture.
fn pace(time: F64) -> F64 { min(0.04 + 2.0 * time, 1.0) }

// The number that the countdown shows, until it ends.
pub fn count_at(time: F64) -> Int? {
  if time < 0.0 { (-time).ceil().to_int() } else { none }
}
