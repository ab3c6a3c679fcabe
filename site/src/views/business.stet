// The list of unfinished business, which says what each rift is waiting for.
import ../chalk/figure { Faces }
import ../chalk/token { NewsName }
import ../concert
import ../rules/cast { Singer }
import ../rules/evening { verse_count }
import ../rules/rifts { Rift }
import ../rules/standing { Standing, standing_of }
import ../story/quarrels
import ../story/wording { listed }
import ./help
import ./prompt_box { ChordPrompter, RiftPrompter }

pub view Business() {
  if concert.tonight.verses_sung() == 0 { <help.Prologue/> }
  if concert.stage == :choosing and concert.verse == verse_count - 1 { <ChordPrompter/> }
  <ul class="business">
    for rift in Rift.all { <Entry rift={rift}/> }
  </ul>
}

view Entry(rift: Rift) {
  live state = standing_of(rift, concert.tonight)
  live is_followed = concert.followed == rift
  live is_mending = concert.outlook.is_mended(rift)
  live can_be_asked_about = concert.stage == :choosing and @state.is_in_play()

  <li
    data-rift={rift.name}
    class.mending={@is_mending}
    class.dormant={@state is :waiting(_)}
    class.lost={@state.is_lost()}
  >
    <button class="plain summary" aria-expanded={@is_followed} on.click={concert.follow(rift)}>
      <Faces singers={quarrels.pair(rift)}/>
      <span>
        <b class="title">{quarrels.title(rift)}</b>
        " "
        <i class="pair">{listed(quarrels.pair(rift))}</i>
      </span>
    </button>
    if @is_followed { <p class="grievance">{quarrels.grievance(rift)}</p> }
    <p class="standing"><Prospect rift={rift} state={@state}/></p>
    if @is_followed and @can_be_asked_about { <RiftPrompter rift={rift}/> }
    if @is_followed and not @is_mending { <help.PencilNote rift={rift}/> }
  </li>
}

// A promise or a warning about the verse on the slate, or else how the rift stands.
view Prospect(rift: Rift, state: Standing) {
  live if_sung = if state.is_in_play() { some(standing_of(rift, concert.outlook)) } else { none }

  match @if_sung {
    some(:mended) => "♥ They'll make it up if you sing now."
    some(:spoiled(teller)) => <span class="warning-words">
      "Careful! If you sing now, {rift.hearer.label} will hear it from {teller.label}."
    </span>
    else => <Obstacle rift={rift} state={state}/>
  }
}

view Obstacle(rift: Rift, state: Standing) {
  match state {
    :mended => "♥ Mended."
    :waiting(first) => "Not until {quarrels.title(first)} is mended."
    :unheard(hearers) => <Errand rift={rift} hearers={hearers}/>
    :apart => "The news has arrived. Now bring the two of them together."
    :spoiled(teller) => "Too late. {rift.hearer.label} heard it from {teller.label}."
    :forestalled(rival) => "Too late. {rival.hearer.label} has said yes to {rival.other.label}."
    :stranded(first) => "Not tonight. It needed {quarrels.title(first)}."
    :out_of_verses => "Too late. There aren't enough verses left."
  }
}

view Errand(rift: Rift, hearers: [Singer]) {
  "{listed(hearers)} must hear "
  <NewsName news={rift.news}/>
  if rift.news.source == rift.other {
    " from {rift.other.label} himself."
  } else {
    ", which starts with {rift.news.source.label}"
    if rift.news.kind == :recipe { " and passes only between aprons" }
    ". Then the pair must meet."
  }
}
