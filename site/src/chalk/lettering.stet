// Words in the squeaky alphabet.
import ./alphabet { Line, glyph_height, set_line }

// For a drawing. The words are centred on `x`, and stand on `y`.
pub view Chalked(text: Str, x: Int, y: Int, scale: F64 = 1.0) {
  live line = set_line(text)

  <g transform="translate({x} {y}) scale({scale}) translate({-@line.width / 2.0} 0)">
    <Strokes line={@line}/>
  </g>
}

// For HTML, where the words take the size and colour of the text around them.
pub view Squeaky(text: Str, rise: F64 = 0.0) {
  live line = set_line(text, rise: rise)

  <span class="sr-only">{text}</span>
  <svg
    class="squeaky"
    viewBox="-2 {-13.0 - rise} {@line.width + 4.0} {16.0 + rise}"
    style.width="{(@line.width + 4.0) / 13.0}em"
    aria-hidden="true"
  >
    <Strokes line={@line}/>
  </svg>
}

view Strokes(line: Line) {
  <g class="strokes">
    for at, letter in line.letters key at {
      <path
        d={letter.strokes}
        transform="translate({letter.x} {-letter.lift}) rotate({letter.tilt}) scale({letter.scale}) translate(0 {-glyph_height})"
      />
    }
  </g>
}
