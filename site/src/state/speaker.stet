// Makes the show's sounds, all of which are tones or filtered noise.
import browser
import storage
import ../rules/noise { noise }
import ../rules/score { Sound }

const noise_rate = 22_050
const noise_samples = 2 * noise_rate
const chime_notes = [523.25, 783.99, 1046.5, 1318.5]

data Rig {
  context: AudioContext,
  output: DynamicsCompressorNode,
  hiss: AudioBuffer,
  pops: AudioBuffer,
}

live muted = storage.slot("muted", false)
pub live is_muted = @muted.value

var rig: Rig? = none

// A browser allows sound only after a click or a key press, so call this from one.
pub fn wake() {
  if @rig is none and window.supports("AudioContext") { @rig = build_rig() }
  resume()
}

pub fn toggle_mute() {
  @muted.set(not @is_muted)
  wake()
}

// A phone suspends a page's sound when it's interrupted. If it won't resume, the show is silent.
action resume() {
  restart if running

  context = @rig?.context else return
  if context.state != :running {
    await context.resume() catch _ {}
  }
}

fn build_rig() -> Rig {
  context = AudioContext()
  output = DynamicsCompressorNode(context)
  output.connect(context.destination)
  hiss = List.filled_by(noise_samples, i => F32(2.0 * noise(i) - 1.0))
  pops =
    List.filled_by(noise_samples, i => if noise(i / 24, salt: 1) < 0.035 { hiss[i] } else { 0.0 })
  Rig { context, output, hiss: buffer_of(hiss), pops: buffer_of(pops) }
}

fn buffer_of(samples: [F32]) -> AudioBuffer {
  buffer = AudioBuffer(length: samples.size, sample_rate: noise_rate)
  buffer.copy_to_channel(samples, 0)
  buffer
}

pub fn play(sound: Sound) {
  ready = @rig else return

  // Sounds that were started while suspended would all be heard together later.
  if not @is_muted and ready.context.state == :running { ready.play(sound) }
}

fn Rig.play(self, sound: Sound) {
  match sound {
    :tick => @ring(784.0, @fade(0.08, seconds: 0.18))
    :lift => @rustle(@hiss, :bandpass, 700.0, 2600.0, @fade(0.12, seconds: 0.9))
    :burst(pan) => @rustle(@hiss, :lowpass, 1600.0, 50.0, @fade(0.6, seconds: 1.3, pan: pan))
    :chime => for note in chime_notes { @ring(note, @fade(0.09, seconds: 3.0)) }
    :crackle(level) => @rustle(@pops, :highpass, 1800.0, 3000.0, @fade(0.3 * level, seconds: 1.4))
  }
}

// A channel that starts at once, and dies away by `end`.
data Fade { input: GainNode, end: F64 }

fn Rig.fade(self, loudness: F64, seconds: F64, pan: F64 = 0.0) -> Fade {
  now = @context.current_time
  volume = GainNode(@context, gain: 0)
  volume.gain.set_value_at_time(0, now)
  volume.gain.linear_ramp_to_value_at_time(loudness, now + 0.01)
  volume.gain.exponential_ramp_to_value_at_time(0.001, now + seconds)
  panner = StereoPannerNode(@context, pan: pan)
  volume.connect(panner)
  panner.connect(@output)
  Fade { input: volume, end: now + seconds }
}

fn Rig.ring(self, frequency: F64, fade: Fade) {
  tone = OscillatorNode(@context, frequency: frequency)
  tone.connect(fade.input)
  tone.start()
  tone.stop(fade.end)
}

// Plays noise through a filter whose frequency slides from one value to another.
fn Rig.rustle(self, buffer: AudioBuffer, kind: BiquadFilterType, from: F64, to: F64, fade: Fade) {
  source = AudioBufferSourceNode(@context, buffer: buffer, loop_value: true)
  filter = BiquadFilterNode(@context, type: kind)
  filter.frequency.set_value_at_time(from, @context.current_time)
  filter.frequency.exponential_ramp_to_value_at_time(to, fade.end)
  source.connect(filter)
  filter.connect(fade.input)
  source.start(0, offset: F64(Random.below(200)) / 100.0)
  source.stop(fade.end)
}
