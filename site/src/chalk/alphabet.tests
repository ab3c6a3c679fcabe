test "every letter and mark has strokes, and a space has none" {
  expect set_line("abcdefghijklmnopqrstuvwxyz !?,.'").letters.size == 31
}

test "a line is as wide as its letters and the gaps between them" {
  expect set_line("Hi").width.to_fixed(2) == "10.18"
  expect set_line("").width == 0.0
}

test "a rising line ends higher than it began" {
  expect set_line("Basses", rise: 5.0).letters.map(it => it.lift.round())
    == [0.0, 1.0, 1.0, 3.0, 4.0, 5.0]
}
