// The rehearsal slate, which shows where everyone hangs and who can whisper to whom.
import ../chalk/layout { drawing_height, drawing_top, drawing_width, highest_note_letter }
import ../chalk/lettering { Chalked }
import ../chalk/scenery { Scenery }
import ../chalk/slur
import ../concert
import ../rules/cast { Singer, Tie }
import ../rules/chord { chord_of }
import ../rules/evening { draught_in }
import ../rules/formation { Draught, Formation }
import ../rules/stave { Spot, earshot }
import ../story/people
import ../story/wording { listed }
import ./finale { Finale }
import ./floater { Floater }
import ./traffic { Traffic }

pub view Slate() {
  var noticed = Singer.barnaby
  live formation = concert.outlook.formation()

  <div class="slate">
    <ChordName formation={@formation}/>
    <div class="scroller">
      <svg
        class="drawing"
        viewBox="0 {drawing_top} {drawing_width} {drawing_height}"
        role="group"
        aria-label="The rehearsal slate"
      >
        <Scenery/>
        if concert.stage == :choosing { <Wind draught={draught_in(concert.verse)}/> }
        if concert.stage == :party {
          <Finale formation={@formation}/>
        } else {
          <Earshot spot={@formation.spot(@noticed)}/>
        }
        <Ties formation={@formation}/>
        <WhisperLines formation={@formation}/>
        if concert.stage != :party { <Traffic formation={@formation}/> }
        for singer in Singer.all {
          <Floater singer={singer} spot={@formation.spot(singer)} on.notice={@noticed = singer}/>
        }
      </svg>
    </div>
    <p class="slide-hint">"Slide the slate sideways to see all twelve."</p>
    <Caption singer={@noticed} neighbours={@formation.neighbours(@noticed)}/>
  </div>
}

view Caption(singer: Singer, neighbours: [Singer]) {
  <p class="caption">
    <b class="voice-{singer.voice.name}">"{singer.label}, {singer.voice.name}. "</b>
    "{people.portrait(singer)} "
    <i>"Can whisper to {listed(neighbours)}."</i>
  </p>
}

view Wind(draught: Draught) {
  <g class="wind" role="img" aria-label="The draught blows {draught.name}">
    <Chalked text="the draught" x={600} y={-6} scale={1.7}/>
    <path
      class={draught.name}
      d="M400 -18q28 -10 56 0t56 0M430 -6q20 -7 40 0t40 0M686 -12q28 -10 56 0t56 0h14m-14 -10l14 10l-14 10"
    />
  </g>
}

// In the slate's corner, the chord's name has the same scale as the drawing, and reaches from its
// top to just above the notes' letters.
const chord_name_width = 240
const chord_name_height = highest_note_letter - 2 - drawing_top

// This is a drawing of its own, so that it stays put when the rest of the slate is slid.
view ChordName(formation: Formation) {
  live sounding = chord_of(formation)

  <svg
    class="chord-name"
    viewBox="0 0 {chord_name_width} {chord_name_height}"
    style.--name-width="{chord_name_width}"
    role="img"
    aria-label="The choir is sounding {@sounding.label}"
  >
    <Chalked text={@sounding.label} x={chord_name_width / 2} y={chord_name_height - 6} scale={2.2}/>
  </svg>
}

view Earshot(spot: Spot) {
  <circle class="earshot" r={earshot} transform="translate({spot.x()} {spot.y()})"/>
}

view Ties(formation: Formation) {
  for tie in concert.tonight.ties() key (tie.one, tie.other) {
    <path
      class="tie"
      class.taut={is_tugging(tie)}
      data-pair="{tie.one.name} {tie.other.name}"
      d={slur.outline(tie, formation)}
    />
  }
}

// The choir moves before it makes anything up, so a tie can't tug in the verse that makes it.
fn is_tugging(tie: Tie) -> Bool {
  concert.before_verse.ties().has(tie)
    and [tie.one, tie.other].any(it => concert.draft.job_of(it) is some(:solo | :fruitcake))
}

view WhisperLines(formation: Formation) {
  for one in Singer.all {
    for other in formation.neighbours(one).filter(it => Int(it) > Int(one)) {
      (from, to) = (formation.spot(one), formation.spot(other))
      <path
        class="whisper-line"
        data-pair="{one.name} {other.name}"
        d="M{from.x()} {from.y()}L{to.x()} {to.y()}"
      />
    }
  }
}
