import ./cue { Cue }
import ./evening { perform }

fn ending(first: Cue, second: Cue = Cue {}) -> Chord {
  chord_of(perform([first, second]).formation())
}

// The choir starts on F E A D E G D F E E G F. That puts six on each of C major, D minor and E
// minor, but E is the commonest root.
test "the choir starts on E minor" {
  expect chord_of(Formation()) == :e_minor
  expect Chord.e_minor.singers(Formation()) == [:barnaby, :iris, :maud, :kofi, :pip, :dot]
  expect Singer.all.map(it => letter_of(it.first_pitch)).join("") == "FEADEGDFEEGF"
}

test "each chord besides the opening E minor can be reached" {
  expect ending(Cue { fruitcake: :gus }) == :c_major
  expect ending(Cue { solo: :kofi }) == :d_minor
  expect ending(Cue { solo: :dot, fruitcake: :kofi }) == :f_major
  expect ending(Cue { solo: :felix, let_go: :noor }, second: Cue { fruitcake: :iris }) == :g_major
  expect ending(Cue { solo: :gus, fruitcake: :felix }) == :a_minor
  expect ending(Cue { fruitcake: :noor }, second: Cue { solo: :maud }) == :b_diminished
}

test "all three basses have to be above the stave to be in the rafters" {
  expect not are_basses_in_rafters(perform([Cue { solo: :otto }]).formation())
  expect are_basses_in_rafters(perform([Cue { solo: :otto }, Cue { solo: :barnaby }]).formation())
}

// The chord's notes on the stave, from the bottom up.
fn spelling(chord: Chord) -> Text {
  var letters = ""
  for pitch in 0..=12 {
    if chord.has(pitch) { letters.add(letter_of(pitch)) }
  }

  "{chord.label}: {letters}"
}

test spelling {
  :c_major      => "C major: CEGCEG"
  :d_minor      => "D minor: DFADFA"
  :e_minor      => "E minor: EGBEG"
  :f_major      => "F major: CFACFA"
  :g_major      => "G major: DGBDG"
  :a_minor      => "A minor: CEACEA"
  :b_diminished => "B diminished: DFBDF"
}
