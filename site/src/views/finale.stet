// What's chalked on the slate for the last chord.
import ../chalk/alphabet { glyph_height }
import ../chalk/layout { note_letter_height, note_letter_lift }
import ../chalk/lettering { Chalked }
import ../rules/cast { Singer, Voice }
import ../rules/chord { chord_of, letter_of }
import ../rules/formation { Formation }
import ../rules/stave { top_pitch, y_of }

pub view Finale(formation: Formation) {
  live last_chord = chord_of(formation)

  <g class="finale" aria-hidden="true">
    <Bunting/>
    for pitch in 0..=top_pitch {
      if @last_chord.has(pitch) { <path class="chord-note" d="M116 {y_of(pitch)}H1064"/> }
    }
    for singer in Singer.all {
      spot = formation.spot(singer)
      <g
        class="letter"
        class.in-tune={@last_chord.has(spot.pitch)}
        data-note="{singer.name} {letter_of(spot.pitch)}"
      >
        <Chalked
          text={letter_of(spot.pitch)}
          x={spot.x()}
          y={spot.y() - note_letter_lift}
          scale={F64(note_letter_height) / glyph_height}
        />
      </g>
    }
  </g>
}

view Bunting() {
  for flag in 0..18 {
    voice = Voice.all[flag % Voice.all.size]
    <path
      class="flag voice-{voice.name}"
      d="M{284 + flag * 32} {-42 + flag * (17 - flag) / 4}h26l-13 24z"
    />
  }
}
