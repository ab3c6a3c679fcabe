// One singer on the slate, who is also the button that gives them a job.
import ../chalk/figure { Figure }
import ../chalk/lettering { Chalked }
import ../chalk/props { Prop }
import ../chalk/token { Token }
import ../concert
import ../rules/cast { Singer }
import ../rules/stave { Spot }

// `on.notice` is sent when the singer is pointed at, focused or picked.
pub view Floater(singer: Singer, spot: Spot, on.notice) {
  live job = concert.draft.job_of(singer)
  live is_in_spotlight = concert.spotlit is some(rift) and rift.involves(singer)
  live is_making_up = concert.outlook.mended_in(concert.verse).any(rift => rift.involves(singer))

  fn pick() {
    on.notice()
    concert.toggle(concert.job_in_hand, singer)
  }

  <g
    class="floater voice-{singer.voice.name}"
    data-singer={singer.name}
    transform="translate({spot.x()} {spot.y()})"
  >
    if @job is not some(:let_go) {
      <path class="ribbon" d="M0 106q7 36 0 72t0 72t0 72t0 72t0 72t0 72t0 72"/>
    }
    <g
      class="singer"
      role="button"
      tabindex="0"
      aria-label={singer.label}
      aria-pressed={@job == concert.job_in_hand}
      on.click={pick()}
      on.keydown.enter={if not event.repeat { pick() }}
      on.keydown.space.prevent={if not event.repeat { pick() }}
      on.pointermove={on.notice()}
      on.focus={on.notice()}
    >
      if @is_in_spotlight { <circle class="spotlight" r="42"/> }
      <rect class="target" x="-39" y="-44" width="78" height="150" rx="20"/>
      <g
        class="sway"
        class.singing={concert.stage != :choosing}
        style.animation-delay="{-700 * Int(singer)}ms"
      >
        <Figure singer={singer}/>
        if @job is some(job) { <Prop job={job}/> }
      </g>
      <Chalked text={singer.label} x={0} y={99} scale={1.45}/>
    </g>
    if concert.stage != :party {
      <Thoughts singer={singer}/>
      if @is_making_up {
        <path class="heart" d="M27 -20C1 -36 17 -54 27 -41C37 -54 53 -36 27 -20z"/>
      }
    }
  </g>
}

const thoughts_in_a_row = 3

// The news that the singer has to tell, in rows above their head.
view Thoughts(singer: Singer) {
  live known = concert.chalked_news.filter(news => concert.tonight.knows(singer, news))

  for at, news in @known key news {
    row = at / thoughts_in_a_row
    in_row = min(@known.size - row * thoughts_in_a_row, thoughts_in_a_row)
    x = 26 * (at % thoughts_in_a_row) - 13 * (in_row - 1)
    <g
      class="thought"
      class.sought={concert.spotlit?.news == news}
      transform="translate({x} {-64 - 24 * row})"
    >
      <Token news={news}/>
    </g>
  }
}
