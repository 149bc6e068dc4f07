// The countdown, and the controls for a show that's being watched.
import browser
import icons { Icon }
import widgets/toasts
import ../rules/schedule { Turn }
import ../state/speaker
import ../state/theater
import ../state/viewport
import ./icon_button { IconButton }

// A message with more characters than this is written smaller on a phone.
const long_message = 40

pub view SecondsLeft() {
  <div class="countdown" role="timer" aria-live="polite">
    if theater.schedule.seconds_left_at(theater.time) is some(seconds_left) {
      <span key={seconds_left}>"{seconds_left}"</span>
    }
  </div>
}

pub view Transport(message: Str, children: view()) {
  <footer class="dock" class.resting={theater.is_playing}>
    <p
      class="message"
      class.long={message.char_count() > long_message}
      role="status"
      dir="auto"
      data-text={message}
      on.mount={await viewport.follow_message()}
    >
      if theater.time >= theater.schedule.last_zero() { <span>{message}</span> }
    </p>
    <div class="panel transport">
      <PlayButton/>
      <Timeline/>
      <div class="extras">
        <MuteButton/>
        <SaveButton/>
        children()
      </div>
    </div>
  </footer>
}

view PlayButton() {
  live label = if theater.has_ended {
    "Play again"
  } else if theater.is_playing {
    "Pause"
  } else {
    "Play"
  }

  // It has the focus from the start, so a tooltip would hang over the whole show.
  <button class="ghost icon" aria-label={@label} autofocus on.click={theater.play_or_pause()}>
    if theater.has_ended {
      <Icon name={icons.rotate_ccw}/>
    } else if theater.is_playing {
      <Icon name={icons.pause}/>
    } else {
      <Icon name={icons.play}/>
    }
  </button>
}

view MuteButton() {
  <IconButton
    label={if speaker.is_muted { "Unmute" } else { "Mute" }}
    on.click={speaker.toggle_mute()}
  >
    <Icon name={if speaker.is_muted { icons.volume_x } else { icons.volume_2 }}/>
  </IconButton>
}

view SaveButton() {
  <IconButton label="Save the picture at zero" on.click={await save_picture()}>
    <Icon name={icons.camera}/>
  </IconButton>
}

fn save_picture() {
  theater.go_to_nearest_zero()
  _ = await Window.next_frame()
  if await document.element("canvas#sky").blob("image/png") is some(picture) {
    Files.download(File([picture], "fireworks.png", type: "image/png"))
  } else {
    toasts.show("This browser wouldn't save the picture.", kind: :error)
  }
}

// The slider counts in hundredths of a second, so that it can stop exactly on a zero.
view Timeline() {
  live hundredths = (theater.time * 100.0).round().to_int_clamped()

  <div class="timeline">
    <input
      type="range"
      aria-label="Time"
      aria-valuetext={seconds_text(theater.time)}
      min={theater.schedule.start() * 100.0}
      max={theater.schedule.end() * 100.0}
      step="5"
      value={@hundredths}
      on.input={theater.seek(F64(value) / 100.0)}
    />
    <div class="marks">
      for turn in 0..theater.schedule.turns { <Mark turn={turn}/> }
    </div>
  </div>
  <span class="clock">{seconds_text(theater.time)}</span>
}

view Mark(turn: Turn) {
  schedule = theater.schedule
  zero = schedule.zero(turn)
  is_alone = schedule.turns == 1

  <button
    class="plain"
    aria-label={if is_alone { "Go to zero" } else { "Go to zero {turn + 1}" }}
    style.left="{100.0 * (zero - schedule.start()) / (schedule.end() - schedule.start())}%"
    on.click={theater.seek(zero)}
  >
    if is_alone { "zero" } else { "{turn + 1}" }
  </button>
}

pub fn seconds_text(time: F64) -> Text {
  sign = if time < 0.0 { "−" } else if time > 0.0 { "+" } else { "" }
  "{sign}{time.abs().to_fixed(2)} s"
}
