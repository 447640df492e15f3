// The tune. It goes round four chords, and has a part for each of the five stages.
import /site/src/draw/people { beats_per_second }
import /site/src/town/stages { Stage }

pub const half_beat = 0.5 / F64(beats_per_second)
const steps_per_bar = 8

// Pitches are in semitones above middle C. The chords are C, A minor, F and G.
const chords = [[0, 4, 7], [-3, 0, 4], [-7, -3, 0], [-5, -1, 2]]
const rest = 99

const melody = [
  16, rest, 14, 12, 7, rest, 12, 14,
  16, rest, rest, 19, 16, 14, 12, rest,
  9, rest, 12, 14, 12, rest, 9, 7,
  14, rest, rest, 16, 14, rest, rest, rest,
]

pub data Note { pitch: Int, seconds: F64, loudness: F64 }

pub fn Note.frequency(self) -> F64 { 261.63 * (F64(@pitch) / 12.0).exp2() }

// The parts are in the order that they fall silent, so whichever stage plays last has the melody.
type Part = chimes | offbeats | arpeggio | bass | melody

pub fn notes_at(step: Size, open: [Stage]) -> List<Note> {
  Part.all[Part.all.size - open.size..].flat_map(part => notes_of(part, step))
}

fn notes_of(part: Part, step: Size) -> List<Note> {
  (chord, beat) = (chords[step / steps_per_bar % chords.size], step % steps_per_bar)
  match part {
    :chimes if beat % 3 == 0 => [Note { pitch: chord[beat / 3] + 24, seconds: 1.2, loudness: 0.02 }]
    :offbeats if beat % 2 == 1 => chord.map(pitch => Note { pitch, seconds: 0.2, loudness: 0.035 })
    :arpeggio => [Note { pitch: chord[beat % 3], seconds: 0.5, loudness: 0.05 }]
    :bass if beat % 4 == 0 => [Note { pitch: chord[beat / 2] - 12, seconds: 1.1, loudness: 0.16 }]
    :melody if melody[step % melody.size] != rest => [
      Note { pitch: melody[step % melody.size], seconds: 1.3, loudness: 0.1 },
    ]
    else => []
  }
}
