// The rehearsal slate, which shows where everyone hangs and who can whisper to whom.
import ../chalk/figure { Figure }
import ../chalk/lettering { Chalked }
import ../chalk/scenery { Scenery }
import ../rules/cast { Singer, Tie }
import ../rules/formation { Formation }
import ../rules/stave { Spot }

pub view Slate(formation: Formation, ties: [Tie]) {
  <div class="slate">
    <svg viewBox="0 -44 1110 704" role="group" aria-label="The rehearsal slate">
      <Scenery/>
      for tie in ties key (tie.one, tie.other) {
        <path
          class="tie"
          data-pair="{tie.one.name} {tie.other.name}"
          d={slur(formation.spot(tie.one), formation.spot(tie.other))}
        />
      }
      <WhisperLines formation={formation}/>
      for singer in Singer.all { <Floater singer={singer} spot={formation.spot(singer)}/> }
    </svg>
  </div>
}

view WhisperLines(formation: Formation) {
  for one in Singer.all {
    for other in formation.neighbours(one).filter(it => Int(it) > Int(one)) {
      (from, to) = (formation.spot(one), formation.spot(other))
      <path
        class="whisper-line"
        data-pair="{one.name} {other.name}"
        d="M{from.x()} {from.y()}L{to.x()} {to.y()}"
      />
    }
  }
}

// A musician's tie, which arches from head to head and is thickest in the middle.
fn slur(from: Spot, to: Spot) -> Text {
  (start_y, end_y) = (from.y() - 24, to.y() - 24)
  middle_x = (from.x() + to.x()) / 2
  peak = min(start_y, end_y) - 44
  "M{from.x()} {start_y}Q{middle_x} {peak} {to.x()} {end_y}Q{middle_x} {peak - 9} {from.x()} {start_y}"
}

view Floater(singer: Singer, spot: Spot) {
  <g
    class="floater voice-{singer.voice.name}"
    data-singer={singer.name}
    style.translate="{spot.x()}px {spot.y()}px"
  >
    <Figure singer={singer}/>
    <Chalked text={singer.label} x={0} y={85} scale={1.4}/>
  </g>
}
