// The dune's voice. A real booming dune drones at about 100 Hz, with a few overtones.
import browser
import storage
import ./acts { Act }
import ./warning

live muted = storage.slot("muted", false, shows_notice: false)
pub live is_on = not @muted.value

// A browser allows sound only after a click or a key press, so this is made for the first drop.
var audio: AudioContext? = none

data Note { pitch: F64, seconds: F64, volume: F64, delay: F64 = 0.0, attack: F64 = 0.005 }

pub fn toggle() {
  @muted.set(@is_on)
  warning.note_save(:sound, @muted.has_failed)
}

pub fn play(act: Act) {
  if not @is_on { return }
  if @audio is none and window.supports("AudioContext") { @audio = AudioContext() }
  context = @audio else return
  for note in notes_for(act) { sound_note(context, note) }
}

// A pentatonic scale, in which any two notes sound well together.
fn pitch_of(step: Int) -> F64 {
  semitones = 12 * (step / 5) + [0, 3, 5, 7, 10][step % 5]
  98.0 * 2.0.pow(F64(semitones) / 12.0)
}

// An avalanche climbs the scale wave by wave, and each echo booms a step higher than the last.
fn notes_for(act: Act) -> List<Note> {
  seconds = act.milliseconds() / 1000.0
  match act.event {
    :fall(_, _) => [Note { pitch: pitch_of(5), seconds: 0.14, volume: 0.25, delay: 0.6 * seconds }]
    :wave(_, number) => List.filled_by(4, turn => {
      delay = 0.14 * F64(turn) * seconds
      Note { pitch: pitch_of(7 + min(number, 9) + turn), seconds: 0.16, volume: 0.09, delay }
    })
    :boom(_, finds) => {
      round = finds.first()?.round else 1
      drone(pitch_of(min(round - 1, 5)))
        + if finds.any(find => find.is_buried) { chime() } else { [] }
    }
  }
}

// The second tone is a little off the first, so that the two throb.
fn drone(pitch: F64) -> List<Note> {
  [(1.0, 0.26), (1.04, 0.16), (2.0, 0.12), (3.0, 0.06)].map(((multiple, volume)) => Note {
    pitch: pitch * multiple,
    seconds: 2.2,
    volume,
    attack: 0.12,
  })
}

fn chime() -> List<Note> {
  List.filled_by(5, at => Note {
    pitch: pitch_of(15 + at),
    seconds: 0.9,
    volume: 0.07,
    delay: 0.1 * F64(at),
  })
}

fn sound_note(context: AudioContext, note: Note) {
  start = context.current_time + note.delay
  tone = OscillatorNode(context, frequency: note.pitch, type: :triangle)
  volume = GainNode(context)
  volume.gain.set_value_at_time(0, start)
  volume.gain.linear_ramp_to_value_at_time(note.volume, start + note.attack)
  volume.gain.exponential_ramp_to_value_at_time(0.001, start + note.seconds)
  tone.connect(volume)
  volume.connect(context.destination)
  tone.start(start)
  tone.stop(start + note.seconds)
}

expect pitch_of(0) == 98.0 and pitch_of(5) == 196.0
