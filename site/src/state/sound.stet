// Short sounds, made on the spot. Each is a run of notes, and each note slides to the next's pitch.
import browser
import storage

pub table Sound | pitch: F64 | ratio: F64 | notes: Int | note_seconds: F64 | volume: F64 {
  pop           | 420.0      | 2.6        | 1          | 0.12              | 0.2
  arrival       | 1320.0     | 1.0        | 2          | 0.08              | 0.07
  tick          | 880.0      | 1.0        | 1          | 0.06              | 0.08
  gust          | 180.0      | 3.0        | 1          | 1.1               | 0.08
  cheer         | 523.0      | 1.26       | 4          | 0.11              | 0.18
  groan         | 262.0      | 0.89       | 3          | 0.28              | 0.25
}

live setting = storage.slot("sound", true)
pub live is_on = @setting.value

// A browser allows sound only after a click or a key press, so this is made for the first note.
var audio: AudioContext? = none

pub fn toggle() { @setting.set(not @is_on) }

pub fn play(sound: Sound) {
  if not @is_on { return }
  if @audio is none and window.supports("AudioContext") { @audio = AudioContext() }
  context = @audio else return
  for note in 0..sound.notes { play_note(context, sound, note) }
}

fn play_note(context: AudioContext, sound: Sound, note: Int) {
  start = context.current_time + F64(note) * sound.note_seconds
  end = start + sound.note_seconds
  pitch = sound.pitch * sound.ratio.powi(note)

  tone = OscillatorNode(context, type: :triangle)
  tone.frequency.set_value_at_time(pitch, start)
  tone.frequency.exponential_ramp_to_value_at_time(pitch * sound.ratio, end)
  fader = GainNode(context)
  fader.gain.set_value_at_time(sound.volume, start)
  fader.gain.exponential_ramp_to_value_at_time(0.002, end)

  tone.connect(fader)
  fader.connect(context.destination)
  tone.start(start)
  tone.stop(end)
}
