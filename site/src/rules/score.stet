// Says what's to be heard as a show plays.
import ./schedule { Burn, full_burn }
import ./show { Show }
import ./volley { Volley }

const crackle_from = 0.7
const crackle_until = 5.0
const crackles_a_second = 3.0

// A burst's `pan` is -1 at the far left, and 1 at the far right.
pub type Sound = tick | lift | burst(pan: F64) | chime | crackle(loudness: F64)

// The sounds that begin at `from` or later, and before `to`. Of several lifts or bursts in one
// frame, only one is heard, so that a huge show isn't deafening.
pub fn sounds_between(show: Show, from: F64, to: F64) -> List<Sound> {
  var sounds = List<Sound>()
  for turn, volley in show.volleys {
    zero = show.schedule.zero(turn)
    sounds.append(sounds_of(volley, show.schedule.burn(turn), from - zero, to - zero))
  }

  sounds
}

// These times are from the picture's own zero.
fn sounds_of(volley: Volley, burn: Burn, from: F64, to: F64) -> List<Sound> {
  var sounds = List<Sound>()
  beat = from.ceil()
  if beat < to and -F64(volley.settings.countdown.seconds) <= beat < 0.0 { sounds.push(:tick) }
  if volley.rockets.any(rocket => from <= rocket.cue.lift < to) { sounds.push(:lift) }
  if volley.rockets.first_where(rocket => from <= rocket.cue.burst < to) is some(rocket) {
    sounds.push(:burst((F64(rocket.burst_spot.x) / 600.0).clamp(-1.0, 1.0)))
  }

  if from <= 0.0 < to { sounds.push(:chime) }
  crackle = (from * crackles_a_second).ceil() / crackles_a_second
  until = crackle_until * (burn / full_burn)
  if crackle < to and crackle_from <= crackle < until {
    sounds.push(:crackle(1.0 - crackle / until))
  }

  sounds
}
