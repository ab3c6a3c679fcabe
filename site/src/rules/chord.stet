// The chord that the choir makes by hanging where it does.
import ./cast { Singer }
import ./formation { Formation }
import ./stave { Pitch, rafters_pitch }

const notes_in_scale = 7

// There's a triad on each note of the scale, in order from C.
pub table Chord | label: Str {
  c_major       | "C major"
  d_minor       | "D minor"
  e_minor       | "E minor"
  f_major       | "F major"
  g_major       | "G major"
  a_minor       | "A minor"
  b_diminished  | "B diminished"
}

pub fn letter_of(pitch: Pitch) -> Str {
  ["C", "D", "E", "F", "G", "A", "B"][pitch % notes_in_scale]
}

fn Chord.steps_above_root(self, pitch: Pitch) -> Int {
  (pitch - Int(self)).floor_mod(notes_in_scale)
}

pub fn Chord.has(self, pitch: Pitch) -> Bool { @steps_above_root(pitch) is 0 | 2 | 4 }

pub fn Chord.singers(self, formation: Formation) -> List<Singer> {
  Singer.all.filter(singer => @has(formation.spot(singer).pitch))
}

// The triad that the most singers are on. A tie goes to the one with more singers on its root, and
// then to the one that's earlier in the scale.
pub fn chord_of(formation: Formation) -> Chord {
  claim every other: Chord {
    other.singers(formation).size <= result.singers(formation).size
  }

  claim every other: Chord {
    if other.singers(formation).size == result.singers(formation).size {
      lead = singers_on_root(result, formation) - singers_on_root(other, formation)
      lead > 0 or (lead == 0 and Int(result) <= Int(other))
    }
  }

  var best = Chord.c_major
  for at, chord in Chord.all {
    invariant every it: Chord {
      if Int(it) < at { strength(it, formation) <= strength(best, formation) }
    }

    if strength(chord, formation) > strength(best, formation) { best = chord }
  }

  best
}

spec fn singers_on_root(chord: Chord, formation: Formation) -> Int {
  Singer.all.count(singer => formation.spot(singer).pitch % 7 == Int(chord))
}

fn strength(chord: Chord, formation: Formation) -> (Int, Int) {
  claim result == (chord.singers(formation).size, singers_on_root(chord, formation))

  on_root = Singer.all.count(singer => chord.steps_above_root(formation.spot(singer).pitch) == 0)
  (chord.singers(formation).size, on_root)
}

pub fn are_basses_in_rafters(formation: Formation) -> Bool {
  Singer.all.all(singer => singer.voice != :bass or formation.spot(singer).pitch >= rafters_pitch)
}
