// The squeaky alphabet. Each letter is a few strokes of chalk, and is set a little askew, as if it
// too had been at the helium.

// The strokes below are all drawn to this height.
pub const glyph_height = 10.0

table glyph(letter: u8) -> (F64, Literal) {
  'A'  => (7.4, "M0 10Q2 3 3.8 0Q5.6 4 7.4 10M1 7.2Q4 6.2 6.6 6.8")
  'B'  => (6.4, "M.6 10V.3C7 -1 7 4.4 2 4.4C8.4 4 7.8 10.8 .6 10")
  'C'  => (6.8, "M6.4 1.4C3 -2 0 1.6 0 5.4S3.6 11.8 6.8 8.4")
  'D'  => (7.0, "M.8 10L.6 .2M0 .2C9 -.6 9.4 10.6 0 10")
  'E'  => (5.8, "M5.6 0L.4 .4L.6 10L5.8 9.7M.5 5.4L4.6 5")
  'F'  => (5.4, "M5.6 0L.4 .4L.7 10M.5 5.4L4.4 5")
  'G'  => (7.4, "M6.4 1.2C3 -2 0 1.8 0 5.6C0 11.6 7.4 11.4 7 5.8L4 6.1")
  'H'  => (6.6, "M.4 0L.6 10M6.3 -.3L6 10M0 5.8L6.8 5.2")
  'I'  => (1.6, "M.9 0Q.5 5 .8 10")
  'J'  => (5.0, "M4.4 0C5 7 4.8 10.2 2.4 10.2Q.4 10.2 0 7.8")
  'K'  => (6.4, "M.5 0L.6 10M5.8 0Q3.6 3.6 .7 5.6M2.4 4.4Q4.4 8 6.4 10")
  'L'  => (5.2, "M.7 0L.4 10L5.4 9.6")
  'M'  => (9.0, "M0 10L1.2 0L4.5 7L7.8 0L9 10")
  'N'  => (6.8, "M.4 10L.6 0L6.2 10L6.5 -.4")
  'O'  => (7.8, "M4.4 0C-1.6 -.2 -1 10 3.8 10S9.6 .8 3.2 .5")
  'P'  => (6.2, "M.7 10L.5 .3C8 -1.2 8.2 6.6 .7 6")
  'Q'  => (8.0, "M4.4 0C-1.6 -.2 -1 10 3.8 10S9.6 .8 3.2 .5M4.2 7.2Q6 11.6 8.6 11")
  'R'  => (6.6, "M.7 10L.5 .3C7.6 -1.2 7.8 5.6 1.6 5.4Q4 7 6.6 10")
  'S'  => (6.0, "M5.5 1C2 -1.6 -1.8 2.6 2.8 4.6S4.6 12.4 0 8.8")
  'T'  => (6.8, "M0 .5L7 -.1M3.5 .3L3.4 10")
  'U'  => (6.8, "M.4 0C-.2 8 1 10 3.4 10S7 8 6.4 0")
  'V'  => (7.0, "M0 0Q1.6 6 3.5 10Q5.6 5 7 -.3")
  'W'  => (10.0, "M0 0L2.4 10L5 3L7.6 10L10 -.3")
  'X'  => (6.6, "M.2 0L6.6 10M6.3 0L0 10")
  'Y'  => (6.6, "M0 0Q1.4 4 3.4 5.4M6.6 -.2Q4.6 4 2.4 10")
  'Z'  => (6.4, "M.2 .3L6.2 0L0 10L6.4 9.7")
  '!'  => (1.8, "M1.1 -.4L.8 6.6M.8 9.7v.3")
  '?'  => (5.4, "M0 1.8C2 -2 8.4 1 3.6 4.4Q2.4 5.2 2.5 6.8M2.5 9.7v.3")
  ','  => (1.4, "M1 9.4Q1 11 0 12")
  '.'  => (1.4, "M.6 9.7v.3")
  '\'' => (1.2, "M.9 -.6L.4 2.4")
  else => (3.0, "")
}

const letter_gap = 2.3

// A lowercase letter is drawn as a smaller capital.
const small_scale = 0.8

// Their lengths share no factor, so the wobble doesn't visibly repeat.
const tilts = [-4.0, 3.0, -1.0, 5.0, -3.0]
const hops = [0.0, 0.6, 0.1, 0.9, 0.3, 0.0, 0.7]

// `x` is the letter's left edge, and `lift` is how far it floats above the baseline.
pub data Letter { strokes: Literal, x: F64, lift: F64, tilt: F64, scale: F64 }
pub data Line { letters: List<Letter>, width: F64 }

// The line curls upward as it goes, and its last letter is `rise` higher than its first.
pub fn set_line(text: Str, rise: F64 = 0.0) -> Line {
  var letters = List<Letter>(), x = 0.0
  for at, capital in text.upper_ascii().bytes {
    (width, strokes) = glyph(capital)
    scale = if text[at] is 'A'..='Z' { 1.0 } else { small_scale }
    progress = F64(at) / F64(max(text.size - 1, 1))
    lift = hops[at % hops.size] + rise * progress * progress
    if not strokes.is_empty() {
      letters.push(Letter { strokes, x, lift, tilt: tilts[at % tilts.size], scale })
    }

    x += width * scale + letter_gap
  }

  Line { letters, width: max(x - letter_gap, 0.0) }
}
