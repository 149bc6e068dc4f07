// The show that's being watched, and how far it has got.
import ../rules/playhead { Playhead }
import ../rules/schedule { Schedule }
import ../rules/score { sounds_between }
import ../rules/show { Show }
import ./speaker

// After a longer gap than this, as when the tab was hidden, the show goes on from where it was.
const longest_frame_ms = 250.0

pub var show: Show? = none
var playhead = Playhead(Schedule {})
pub var is_playing = false

pub live time: F64 = @playhead.time
pub live schedule = @playhead.schedule
pub live has_ended = @time >= @schedule.end()

pub fn launch(take planned: Show) {
  @playhead = Playhead(planned.schedule)
  @show = planned
  replay()
}

pub fn replay() {
  speaker.wake()
  @playhead.jump(@schedule.start())
  @is_playing = true
}

pub fn play_or_pause() {
  speaker.wake()
  if @has_ended { replay() } else { @is_playing = not @is_playing }
}

pub fn seek(to: F64) {
  @is_playing = false
  @playhead.jump(to.clamp(@schedule.start(), @schedule.end()))
}

pub fn go_to_nearest_zero() { seek(@schedule.nearest_zero(@time)) }

pub fn leave() {
  @show = none
  @is_playing = false
}

task run_clock {
  run while @is_playing

  await play_to_the_end()
  @is_playing = false
}

fn play_to_the_end() {
  // Playing never makes the clock jump, so what `advance` promises holds of the page's clock.
  claim never uses Playhead.jump

  // The clock takes one step in each frame after the first, so the step that ends on a zero is
  // seen.
  claim before play_for(_) { Window.next_frame.calls.size == play_for.calls.size + 2 }
  claim never uses Playhead.advance except [play_for]

  var last_frame = await Window.next_frame()
  while not @has_ended {
    invariant Window.next_frame.calls.size == play_for.calls.size + 1

    now = await Window.next_frame()
    play_for((now - last_frame).clamp(0.0, longest_frame_ms) / 1000.0)
    last_frame = now
  }
}

fn play_for(seconds: F64) {
  claim Playhead.advance.calls.size == 1

  before = @time
  @playhead.advance(seconds)
  if @show is some(show) {
    for sound in sounds_between(show, before, @time) { speaker.play(sound) }
  }
}
