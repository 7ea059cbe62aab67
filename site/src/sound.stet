// A few short sounds, made on the spot.
import browser
import ./saves

pub type Effect = fidget | yes | no | hammer

// Pitches are in hertz, and times in seconds.
data Note { pitch: F64, start: F64 = 0.0, length: F64, volume: F64 }

table notes(effect: Effect) -> List<Note> {
  :fidget => [Note { pitch: 330, length: 0.06, volume: 0.05 }]
  :yes    => [Note { pitch: 784, length: 0.2, volume: 0.12 }, Note { pitch: 1175, start: 0.09, length: 0.45, volume: 0.12 }]
  :no     => [Note { pitch: 196, length: 0.18, volume: 0.18 }, Note { pitch: 147, start: 0.13, length: 0.3, volume: 0.18 }]
  :hammer => [Note { pitch: 120, length: 0.16, volume: 0.5 }, Note { pitch: 610, length: 0.05, volume: 0.3 }]
}

// A browser allows sound only after a click or a key press, so this is made for the first effect.
var audio: AudioContext? = none

pub fn play(effect: Effect) {
  if saves.is_muted { return }
  if @audio is none and window.supports("AudioContext") { @audio = AudioContext() }
  context = @audio else return
  for note in notes(effect) { strike(context, note) }
}

fn strike(context: AudioContext, note: Note) {
  start = context.current_time + note.start
  tone = OscillatorNode(context, frequency: note.pitch, type: :triangle)
  volume = GainNode(context)
  volume.gain.set_value_at_time(note.volume, start)
  volume.gain.exponential_ramp_to_value_at_time(0.001, start + note.length)
  tone.connect(volume)
  volume.connect(context.destination)
  tone.start(start)
  tone.stop(start + note.length)
}
