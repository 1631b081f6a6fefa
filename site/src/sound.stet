// Plays tunes through the browser, unless the player has turned the sound off.
import browser
import storage
import ./tunes { Tone }

live setting = storage.slot("sound", true)
pub live is_on = @setting.value

// A browser allows sound only after a click or a key press, so this is made for the first tune.
var audio: AudioContext? = none

pub fn toggle() { @setting.set(not @is_on) }

pub fn play(tune: [Tone]) {
  if not @is_on { return }
  if @audio is none and window.supports("AudioContext") { @audio = AudioContext() }
  context = @audio else return
  var start = context.current_time
  for tone in tune {
    schedule(context, tone, start)
    start += tone.seconds
  }
}

fn schedule(context: AudioContext, tone: Tone, start: F64) {
  end = start + tone.seconds
  oscillator = OscillatorNode(context, type: if tone.is_harsh { :sawtooth } else { :triangle })
  oscillator.frequency.set_value_at_time(tone.from, start)
  oscillator.frequency.exponential_ramp_to_value_at_time(tone.to, end)

  volume = GainNode(context)
  volume.gain.set_value_at_time(0.0, start)
  volume.gain.linear_ramp_to_value_at_time(if tone.is_harsh { 0.07 } else { 0.12 }, start + 0.015)
  volume.gain.linear_ramp_to_value_at_time(0.0, end)

  oscillator.connect(volume)
  volume.connect(context.destination)
  oscillator.start(start)
  oscillator.stop(end)
}
