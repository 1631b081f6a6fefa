// Plays tunes through the browser, unless the player has turned the sound off.
import browser
import storage
import ./tunes { Note }

live setting = storage.slot("sound", true)
pub live is_on = @setting.value

// A browser allows sound only after a click or a key press, so this is made for the first tune.
var audio: AudioContext? = none

pub fn toggle() { @setting.set(not @is_on) }

pub fn play(tune: [Note]) {
  if not @is_on { return }
  if @audio is none and window.supports("AudioContext") { @audio = AudioContext() }
  context = @audio else return
  var start = context.current_time
  for note in tune {
    schedule(context, note, start)
    start += note.seconds
  }
}

fn schedule(context: AudioContext, note: Note, start: F64) {
  end = start + note.seconds
  tone = OscillatorNode(context, type: if note.is_harsh { :sawtooth } else { :triangle })
  tone.frequency.set_value_at_time(note.from, start)
  tone.frequency.exponential_ramp_to_value_at_time(note.to, end)

  volume = GainNode(context)
  volume.gain.set_value_at_time(0.0, start)
  volume.gain.linear_ramp_to_value_at_time(if note.is_harsh { 0.07 } else { 0.12 }, start + 0.015)
  volume.gain.linear_ramp_to_value_at_time(0.0, end)

  tone.connect(volume)
  volume.connect(context.destination)
  tone.start(start)
  tone.stop(end)
}
