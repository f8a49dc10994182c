import browser
import ./drawing/film { Noise }
import ./settings

// A browser allows sound only after a click or a key press, so this is made for the first note.
var audio: AudioContext? = none

// A note that slides from one pitch to another, in hertz, as it dies away.
data Note { from: F64, to: F64, seconds: F64, volume: F64, delay: F64 = 0.0 }

table note_for(noise: Noise) -> Note {
  :grunt => Note { from: 150.0, to: 230.0, seconds: 0.16, volume: 0.12 }
  :creak => Note { from: 420.0, to: 190.0, seconds: 0.7, volume: 0.08 }
  :knock => Note { from: 620.0, to: 180.0, seconds: 0.09, volume: 0.25 }
  :thud  => Note { from: 130.0, to: 38.0, seconds: 0.35, volume: 0.5 }
}

pub fn make(noise: Noise) { play(note_for(noise)) }

pub fn cheer() {
  for i, pitch in [392.0, 493.9, 587.3, 784.0] {
    play(Note { from: pitch, to: pitch, seconds: 0.6, volume: 0.13, delay: 0.11 * F64(i) })
  }
}

fn play(note: Note) {
  if not settings.has_sound { return }
  if @audio is none and window.supports("AudioContext") { @audio = AudioContext() }
  context = @audio else return
  start = context.current_time + note.delay
  end = start + note.seconds

  tone = OscillatorNode(context, type: :triangle)
  tone.frequency.set_value_at_time(note.from, start)
  tone.frequency.exponential_ramp_to_value_at_time(note.to, end)
  volume = GainNode(context)
  volume.gain.set_value_at_time(note.volume, start)
  volume.gain.exponential_ramp_to_value_at_time(0.001, end)

  tone.connect(volume)
  volume.connect(context.destination)
  tone.start(start)
  tone.stop(end)
}
