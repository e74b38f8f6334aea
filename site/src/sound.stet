// The game's noises, which are all made from a few plain tones.
import browser
import storage
import ./rules/animals { Animal }

live setting = storage.slot("sound", true)
pub live is_on = @setting.value

// A browser allows sound only after a click or a key press, so the first move makes this.
var audio: AudioContext? = none

pub fn toggle() {
  @setting.set(not @is_on)

  // Notes that are waiting to be played go with their context.
  if @audio.take() is some(context) { close(context) }
}

action close(context: AudioContext) {
  overlap if running

  await context.close() catch _ {}
}

// A tile lands.
pub fn clack() {
  if @is_on and @audio is none and window.supports("AudioContext") { @audio = AudioContext() }
  note(240.0, 130.0, after: 0.0, length: 0.07)
}

// A creature wakes, and slides between two pitches in its head's voice.
pub fn call(animal: Animal) {
  (from, to) = voice(animal)
  note(from, to, after: 0.16, length: 0.12)
  note(from, to, after: 0.3, length: 0.2)
}

table voice(animal: Animal) -> (F64, F64) {
  :owl  => (420.0, 370.0)
  :pig  => (170.0, 260.0)
  :goat => (520.0, 470.0)
  :fish => (300.0, 900.0)
  :cat  => (880.0, 620.0)
  :frog => (130.0, 330.0)
}

// Semitones above middle C, one to each half beat, with a drum on the beat.
const tune: List<Int?> = [
  7, 7, 12, none, 12, 14, 16, 12, 19, none, 16, none, 17, 16, 14, 11, 12, 7, 12,
]

pub fn march() {
  for step, semitones in tune {
    after = F64(step) * 0.21
    if step % 2 == 0 {
      note(if step % 4 == 0 { 131.0 } else { 98.0 }, 80.0, after: after, length: 0.14)
    }

    pitch = 261.63 * F64(2).pow(F64(semitones else continue) / 12.0)
    note(pitch, pitch, after: after, length: 0.26)
  }
}

fn note(from: F64, to: F64, after: F64 = 0.0, length: F64 = 0.1) {
  if not @is_on { return }
  context = @audio else return
  start = context.current_time + after
  tone = OscillatorNode(context, type: :triangle)
  tone.frequency.set_value_at_time(from, start)
  tone.frequency.exponential_ramp_to_value_at_time(to, start + length)
  volume = GainNode(context)
  volume.gain.set_value_at_time(0.001, start)
  volume.gain.exponential_ramp_to_value_at_time(0.16, start + 0.015)
  volume.gain.exponential_ramp_to_value_at_time(0.001, start + length)
  tone.connect(volume)
  volume.connect(context.destination)
  tone.start(start)
  tone.stop(start + length)
}
