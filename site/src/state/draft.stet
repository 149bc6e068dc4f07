// The show that's being made: its pictures, its settings and its message.
import ../rules/card { Card, message_from }
import ../rules/grouping { SparkLimit }
import ../rules/history { History }
import ../rules/settings { Countdown, Gap }
import ../rules/sharing { RocketCount }
import ../rules/strip { Change, Strip }
import ./saving

var history = History(Strip(saving.load().pictures))
pub var settings = saving.load().settings
pub var message = saving.load().message

pub live strip = @history.strip()
pub live drawing = @strip.drawing()
pub live can_undo = @history.can_undo()
pub live can_redo = @history.can_redo()

pub live card = Card { pictures: @strip.pictures, settings: @settings, message: @message }

// Takes a card as another tab has saved it.
pub fn adopt(latest: Card) {
  (@settings, @message) = (latest.settings, latest.message)

  // Undoing an older step here would throw the other tab's pictures away.
  if latest.pictures != @strip.pictures { @history = History(@strip.adopting(latest.pictures)) }
}

// Controls reach these four through studio.stet, which first deals with any line under the pen.
pub fn choose(index: Int) { @history.choose(index) }

pub fn take_step(change: Change) {
  @history.take_step(change)
  saving.save()
}

pub fn undo() {
  @history.undo()
  saving.save()
}

pub fn redo() {
  @history.redo()
  saving.save()
}

pub fn set_limit(limit: SparkLimit) {
  @settings.limit = limit
  saving.save()
}

pub fn set_countdown(countdown: Countdown) {
  @settings.countdown = countdown
  saving.save()
}

pub fn set_gap(gap: Gap) {
  @settings.gap = gap
  saving.save()
}

pub fn set_rocket_count(rocket_count: RocketCount?) {
  @settings.rocket_count = rocket_count
  saving.save()
}

pub fn set_message(text: Str) {
  @message = message_from(text)
  saving.save()
}
