// The news that passes along the dotted lines in the verse that's on the slate.
import ../chalk/token { Token }
import ../concert
import ../rules/formation { Formation }
import ../rules/gossip { Whisper }
import ../rules/standing { useful_news }
import ../rules/stave { Spot }

pub view Traffic(formation: Formation) {
  live at_stake = useful_news(concert.before_verse)
  live passing = concert.outlook.whispers_in(concert.verse).filter(it => @at_stake.has(it.news))

  <g class="traffic" aria-hidden="true">
    for at, whisper in @passing key (whisper.news, whisper.listener) {
      <Courier whisper={whisper} formation={formation} turn={at}/>
    }
  </g>
}

// Tokens set off in turn, so that two on the same line don't hide each other.
view Courier(whisper: Whisper, formation: Formation, turn: Int) {
  (from, to) = (formation.spot(whisper.teller), formation.spot(whisper.listener))

  <g data-to={whisper.listener.name} transform={midway(from, to)}>
    <g
      class="courier"
      style.--across="{to.x() - from.x()}px"
      style.--down="{to.y() - from.y()}px"
      style.animation-delay="{-920 * turn}ms"
    >
      <Token news={whisper.news}/>
    </g>
  </g>
}

fn midway(a: Spot, b: Spot) -> Text { "translate({(a.x() + b.x()) / 2} {(a.y() + b.y()) / 2})" }
