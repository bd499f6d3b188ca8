// The pit band. It plays a higher note for a higher throw, so that a pattern is also a tune.
import browser
import ./performance { Outcome }

pub var is_playing = false

// A browser allows sound only after a click, so this is made when the band is first asked for.
var audio: AudioContext? = none

// A pentatonic scale, in hertz, with a note for each height from 1.
const scale = [261.63, 293.66, 329.63, 392.0, 440.0, 523.25, 587.33]

// The pitch slides to `bend` times what it was.
data Note { pitch: F64, bend: F64 = 1.0, delay: F64 = 0.0 }

const note_seconds = 0.5

fn notes_for(outcome: Outcome) -> List<Note> {
  match outcome {
    :rested => []
    :threw(height) => [Note { pitch: scale[height - 1] }]
    :collided(_) => [Note { pitch: 233.0, bend: 0.3 }, Note { pitch: 330.0, bend: 0.3 }]
    :dropped(_) => [Note { pitch: 700.0, bend: 0.15 }]
    :empty_handed => [Note { pitch: 140.0, bend: 1.6 }]
  }
}

pub fn toggle() {
  if @audio is none and window.supports("AudioContext") { @audio = AudioContext() }
  @is_playing = not @is_playing
}

pub fn accompany(outcome: Outcome) {
  for note in notes_for(outcome) { play(note) }
}

pub fn fanfare() {
  for place, pitch in [392.0, 523.25, 659.25, 783.99, 1046.5] {
    play(Note { pitch, delay: 0.1 * F64(place) })
  }
}

fn play(note: Note) {
  if not @is_playing { return }
  context = @audio else return
  start = context.current_time + note.delay
  end = start + note_seconds
  tone = OscillatorNode(context, type: :triangle)
  tone.frequency.set_value_at_time(note.pitch, start)
  tone.frequency.exponential_ramp_to_value_at_time(note.pitch * note.bend, end)
  volume = GainNode(context)
  volume.gain.set_value_at_time(0.25, start)
  volume.gain.exponential_ramp_to_value_at_time(0.002, end)
  tone.connect(volume)
  volume.connect(context.destination)
  tone.start(start)
  tone.stop(end)
}

test "a higher throw has a higher note" {
  height = each(2..=7)
  expect notes_for(:threw(height))[0].pitch > notes_for(:threw(height - 1))[0].pitch
}
