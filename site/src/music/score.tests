test "pitches follow the scale of C, an octave up" {
  expect [-2, 0, 3, 5, 12].map(pitch => hertz(pitch).round())
    == [440.0, 523.0, 698.0, 880.0, 1760.0]
}

test "a verse in E minor begins and ends on E, over six hummed notes" {
  notes = verse(Formation())
  expect notes[0].pitch == 2 and notes[13].pitch == 2
  expect notes[14..].map(note => note.pitch) == [2, 2, -3, -5, 2, -3]
}

test "in the last chord, everyone sings the note that they hang on" {
  notes = last_chord(Formation())
  expect notes.map(note => note.pitch) == [3, 9, 5, 1, 9, 4, 8, 10, 2, 9, 4, 10]
  expect notes.count(note => note.length > 1.0) == 6
}
