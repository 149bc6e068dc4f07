// A show is the whole performance. It has a volley for each picture that isn't empty, in turn.
import ./card { Card }
import ./sampling { sample }
import ./schedule { Schedule, later_countdown }
import ./settings { Settings }
import ./volley { Volley, is_right_rocket_count }

pub type Show {
  // What it was planned from. Another tab may change the saved card while this plays.
  pub readonly card: Card,
  pub readonly schedule: Schedule,
  // Each of these keeps time from its own zero.
  pub readonly volleys: List<Volley>,
}
  claim @volleys.size == @schedule.turns
  claim @volleys[0].settings.countdown == @schedule.countdown
  claim every turn in 1..@volleys.size { @volleys[turn].settings.countdown == later_countdown }
  // No rocket leaves until the picture before has formed, or bursts in the 2 seconds after that.
  claim every turn in 1..@volleys.size {
    every rocket in @volleys[turn].rockets {
      -F64(@schedule.gap.seconds) < rocket.cue.lift
        and 2.0 - F64(@schedule.gap.seconds) <= rocket.cue.burst
    }
  }

// This is none if there's nothing to show.
pub fn Show.of(card: Card) -> Show? {
  claim (result is none) == card.pictures.all(drawing => drawing.is_empty())
  claim if result is some(show) { performs(show, card) }
  claim never panics
  claim terminates

  settings = card.settings
  drawn = card.pictures.filter(drawing => not drawing.is_empty())
  if drawn.is_empty() { return none }
  var volleys = List<Volley>()
  for turn, drawing in drawn { volleys.push(Volley(drawing, settings_for(turn, settings))) }
  schedule = Schedule { countdown: settings.countdown, gap: settings.gap, turns: drawn.size }
  Show { card, schedule, volleys }
}

// The pictures that have lines come in their order, with the chosen settings. Each has one spark
// for every point that it would have alone, and no other sparks. The message is the card's too.
pub spec fn performs(show: Show, card: Card) -> Bool {
  settings = card.settings
  drawn = card.pictures.filter(drawing => not drawing.is_empty())
  show.card == card
    and show.schedule.countdown == settings.countdown
    and show.schedule.gap == settings.gap
    and show.volleys.size == drawn.size
    and every turn, volley in show.volleys {
      volley.settings.limit == settings.limit
        and volley.settings.rocket_count == settings.rocket_count
        and is_right_rocket_count(volley.rockets.size, sample(drawn[turn]), volley.settings)
        and is_permutation(volley.rockets.flat_map(rocket => rocket.targets()), sample(drawn[turn]))
    }
}

// The settings for a picture that has this many fired before it.
pub fn settings_for(turn: Int, settings: Settings) -> Settings {
  if turn == 0 { settings } else { Settings { ..settings, countdown: later_countdown } }
}
