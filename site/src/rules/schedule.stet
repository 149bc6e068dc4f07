// When each picture of a show has its turn in the sky. Times are on the show's clock, in seconds
// from the first picture's zero, and turns are numbered from 0.
import ./drawing { max_pictures }
import ./settings { Countdown, Gap }

// A picture takes this long to burn out, if no other needs the sky sooner.
pub const full_burn = 6.5

// The pictures after the first have this countdown. It fits any gap, and leaves 2 seconds with no
// burst.
pub const later_countdown = Countdown.three

pub type Burn = F64 where 4.0 <= it <= full_burn
pub type Turn = Int where 0 <= it < max_pictures
pub type TurnCount = Int where 1 <= it <= max_pictures

pub data Schedule { countdown: Countdown = :five, gap: Gap = :six, turns: TurnCount = 1 }

pub fn Schedule.zero(self, turn: Turn) -> F64 { F64(turn * @gap.seconds) }
pub fn Schedule.last_zero(self) -> F64 { @zero(@turns - 1) }
pub fn Schedule.start(self) -> F64 { -F64(@countdown.seconds) }
pub fn Schedule.end(self) -> F64 { @last_zero() + full_burn }

// How long after its zero a picture has gone out.
pub fn Schedule.burn(self, turn: Turn) -> Burn {
  if turn == @turns - 1 { full_burn } else { min(F64(@gap.seconds), full_burn) }
}

// The latest picture to have formed, or the first if none has.
pub fn Schedule.turn_at(self, time: F64) -> Turn {
  claim result < @turns
  claim result == 0 or @zero(result) <= time
  claim result == @turns - 1 or not (@zero(result + 1) <= time)

  var turn: Turn = 0
  while turn + 1 < @turns and @zero(turn + 1) <= time { turn += 1 }
  turn
}

// The first zero that's still to come.
pub fn Schedule.next_zero(self, time: F64) -> F64? {
  if time < 0.0 { return 0.0 }
  next = @turn_at(time) + 1
  if next < @turns { @zero(next) } else { none }
}

// A tie goes to the earlier one.
pub fn Schedule.nearest_zero(self, time: F64) -> F64 {
  earlier = @zero(@turn_at(time))
  later = @next_zero(time) else earlier
  if time > (earlier + later) / 2.0 { later } else { earlier }
}

// The number that the countdown shows, while there is one.
pub fn Schedule.seconds_left_at(self, time: F64) -> Int? {
  seconds_left = try ((try @next_zero(time)) - time).ceil().to_int()
  if time < 0.0 or seconds_left <= later_countdown.seconds { seconds_left } else { none }
}
