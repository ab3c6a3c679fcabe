// What passes in the verse that's on the slate: news along the dotted lines, and a heart between
// each pair who make it up.
import ../chalk/token { Token }
import ../concert
import ../rules/formation { Formation }
import ../rules/gossip { Whisper }
import ../rules/stave { Spot }

pub view Traffic(formation: Formation) {
  <g class="traffic" aria-hidden="true">
    for at, whisper in concert.outlook.whispers_in(concert.verse)
        key (whisper.news, whisper.listener) {
      <Courier whisper={whisper} formation={formation} turn={at}/>
    }
    for rift in concert.outlook.mended_in(concert.verse) {
      <g
        data-rift={rift.name}
        transform={midway(formation.spot(rift.hearer), formation.spot(rift.other))}
      >
        <path class="heart" d="M0 -18C-30 -36 -12 -56 0 -42C12 -56 30 -36 0 -18z"/>
      </g>
    }
  </g>
}

// Tokens set off in turn, so that two on the same line don't hide each other.
view Courier(whisper: Whisper, formation: Formation, turn: Int) {
  (from, to) = (formation.spot(whisper.teller), formation.spot(whisper.listener))

  <g data-to={whisper.listener.name} transform={midway(from, to)}>
    <g
      class="courier"
      style.--across="{to.x() - from.x()}px"
      style.--down="{to.y() - from.y()}px"
      style.animation-delay="{-920 * turn}ms"
    >
      <Token news={whisper.news}/>
    </g>
  </g>
}

fn midway(a: Spot, b: Spot) -> Text { "translate({(a.x() + b.x()) / 2} {(a.y() + b.y()) / 2})" }
