// Each cow's bell rings as she gets up, so a chain of moves plays a little tune.
import browser
import storage
import ./rules/cows { Cow }

// These are in hertz, on a pentatonic scale, where any order sounds well.
const pitches = [587.3, 440.0, 880.0, 392.0, 659.3, 784.0, 523.3, 1046.5]

live setting = storage.slot("bells", true)
pub live are_on = @setting.value

// A browser allows sound only after a click or a key press, so this waits for the first bell.
var audio: AudioContext? = none

pub fn toggle() { @setting.set(not @are_on) }

pub fn ring(cow: Cow) {
  if not @are_on { return }
  if @audio is none and window.supports("AudioContext") { @audio = AudioContext() }
  context = @audio else return
  pitch = pitches[Int(cow)]
  strike(context, pitch, 0.0, 0.08)
  strike(context, pitch * 2.4, 0.0, 0.015)
  strike(context, pitch, 0.26, 0.04)
}

fn strike(context: AudioContext, frequency: F64, delay_seconds: F64, loudness: F64) {
  start = context.current_time + delay_seconds
  tone = OscillatorNode(context, frequency: frequency, type: :triangle)
  volume = GainNode(context)
  volume.gain.set_value_at_time(loudness, start)
  volume.gain.exponential_ramp_to_value_at_time(0.0005, start + 0.9)
  tone.connect(volume)
  volume.connect(context.destination)
  tone.start(start)
  tone.stop(start + 0.9)
}
