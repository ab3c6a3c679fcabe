// The village hall, as it's chalked behind the singers.
import ../rules/stave { Pitch, y_of }
import ./layout { drawing_width, highest_note_letter }
import ./lettering { Chalked }

const stave_lines: List<Pitch> = [2, 4, 6, 8, 10]

pub view Scenery() {
  <g class="scenery" aria-hidden="true">
    <Rafters/>
    <Goose/>
    for pitch in stave_lines {
      <path class="stave-line" d="M14 {y_of(pitch)}q270 -3 540 0t540 0"/>
    }
    <path class="stave-line" d="M1084 {y_of(10)}V{y_of(2)}M1094 {y_of(10)}V{y_of(2)}"/>
    <path
      class="clef"
      d="M60 412C38 400 42 352 66 350C100 350 104 452 60 456C14 458 8 370 40 300C62 252 88 214 84 160C81 118 54 130 52 186C52 280 74 440 74 510C74 552 38 556 36 524"
    />
    <Audience/>
  </g>
}

view Rafters() {
  <g class="rafters">
    <path d="M0 22H{drawing_width}M0 32H{drawing_width}M0 120H{drawing_width}M0 129H{drawing_width}"/>
    for bay in 0..6 {
      <path d="M{bay * 185} 120l86 -88m13 0l86 88m-13 0l-79.5 -81l-79.5 81"/>
    }
  </g>
}

// The parade's balloon, with its head through the skylight.
view Goose() {
  <g class="goose">
    <path
      class="neck"
      d="M-4 -30C30 -44 56 -30 78 -30C104 -34 122 -18 118 2C112 22 86 24 70 10C50 -4 30 30 -4 44"
    />
    <path class="beak" d="M118 -10l34 8l-32 6l26 12l-34 -3z"/>
    <path d="M90 -10q7 7 14 0M22 -33q8 30 0 63M46 -33q5 18 2 38"/>
    <Chalked text="pfffffff" x={214} y={highest_note_letter - 10} scale={1.7}/>
  </g>
}

// The tallest head is just below the name of a singer who is at the floor.
view Audience() {
  <g class="audience">
    for seat in 0..27 {
      <path d="M{seat * 40 + 12} {700 - seat * 7 % 3 * 4}q2 -14 12 -15a11 11 0 1 1 12 0q10 1 12 15"/>
    }
  </g>
}
