// What the choir sings, worked out from where it hangs.
import ../rules/cast { Singer }
import ../rules/chord { chord_of }
import ../rules/formation { Formation }

// Times are in seconds. A pitch is counted as on the stave, but may go off either end of it.
pub data Note { pitch: Int, start: F64, length: F64, volume: F64 }

const beat = 0.19
const octave = 7

// There's a note for each syllable of a verse. These are its steps above the chord's root, and how
// many beats it lasts.
const tune = [0, 2, 3, 4, 4, 7, 5, 4, 4, 5, 3, 2, 1, 0]
const rhythm = [1, 2, 1, 2, 1, 2, 1, 2, 1, 2, 1, 2, 1, 5]

// The helium puts everything an octave above where it's written.
pub fn hertz(pitch: Int) -> F64 {
  semitones = 12 * pitch.floor_div(octave) + [0, 2, 4, 5, 7, 9, 11][pitch.floor_mod(octave)]
  523.25 * (2.0).pow(F64(semitones) / 12.0)
}

pub fn squeak(pitch: Int) -> List<Note> { [Note { pitch, start: 0.0, length: 0.25, volume: 0.1 }] }

// The tune takes its key from the chord, and those who are on the chord hum underneath.
pub fn verse(formation: Formation) -> List<Note> {
  sounding = chord_of(formation)
  var notes = List<Note>(), time = 0.0
  for syllable, step in tune {
    length = F64(rhythm[syllable]) * beat
    notes.push(Note { pitch: Int(sounding) + step, start: time, length, volume: 0.1 })
    time += length
  }

  for singer in sounding.singers(formation) {
    pitch = formation.spot(singer).pitch - octave
    notes.push(Note { pitch, start: 0.0, length: time, volume: 0.015 })
  }

  notes
}

// They come in from left to right. Those who are off the chord notice, and trail away first.
pub fn last_chord(formation: Formation) -> List<Note> {
  sounding = chord_of(formation)
  Singer.all.map(singer => {
    spot = formation.spot(singer)
    start = F64(spot.column) * beat
    length = if sounding.has(spot.pitch) { 5.5 - start } else { 0.9 }
    Note { pitch: spot.pitch, start, length, volume: 0.035 }
  })
}
