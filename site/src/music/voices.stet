// Plays a score in a squeaky voice.
import browser
import storage
import ./score { Note, hertz }

// The var is what counts, so that muting works even when nothing can be saved.
live saved_mute = storage.slot("muted", false)
pub var is_muted = @saved_mute.value

// A browser allows sound only after a click or a key press, so this is made for the first note.
var audio: AudioContext? = none

// All that's being sung goes through this, so that it can be hushed at once.
var singing: GainNode? = none

pub fn toggle_mute() {
  @is_muted = not @is_muted
  @saved_mute.set(@is_muted)
  hush()
}

pub fn play(notes: [Note]) {
  hush()
  if @is_muted { return }
  if @audio is none and window.supports("AudioContext") { @audio = AudioContext() }
  context = @audio else return
  output = GainNode(context)
  output.connect(context.destination)
  for note in notes { sing(note, context, output) }
  @singing = output
}

pub fn hush() {
  (some(context), some(output)) = (@audio, @singing) else return
  output.gain.set_target_at_time(0.0, context.current_time, 0.03)
  @singing = none
}

fn sing(note: Note, context: AudioContext, output: GainNode) {
  start = context.current_time + note.start
  end = start + note.length

  // Scooping up to the note is what makes it squeak.
  tone = OscillatorNode(context, type: :triangle)
  tone.frequency.set_value_at_time(hertz(note.pitch) * 0.84, start)
  tone.frequency.exponential_ramp_to_value_at_time(hertz(note.pitch), start + 0.06)

  wobble = OscillatorNode(context, frequency: 6.5 + F64(note.pitch) / 10.0)
  wobble_cents = GainNode(context, gain: 22.0)
  wobble.connect(wobble_cents)
  wobble_cents.connect(tone.detune)

  breath = GainNode(context, gain: 0.0)
  breath.gain.set_value_at_time(0.0, start)
  breath.gain.linear_ramp_to_value_at_time(note.volume, start + 0.03)
  breath.gain.set_value_at_time(note.volume, start + note.length * 0.6)
  breath.gain.linear_ramp_to_value_at_time(0.0, end)
  tone.connect(breath)
  breath.connect(output)

  for oscillator in [tone, wobble] {
    oscillator.start(start)
    oscillator.stop(end)
  }
}
