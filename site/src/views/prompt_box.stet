// Where the conductor asks the prompter, and reads the answer.
import ../concert
import ../rules/cue { Cue }
import ../rules/prompter { Way }
import ../rules/rifts { Rift }
import ../story/people { in_a_sentence }
import ../story/quarrels
import ./help { jotted }

const no_way = "There's no way from here."

pub view RiftPrompter(rift: Rift) {
  <div class="prompter">
    <button class="small" on.click={concert.ask_about(rift)}>"Ask the prompter"</button>
    <div role="status">
      if concert.advice.get(rift) is some(advice) {
        <div class="answer">
          match advice {
            :way(way) => <Directions way={way}/>
            :not_soon => <p>"Not in the next two verses."</p>
            :no_way => <p>{no_way}</p>
          }
        </div>
      }
    </div>
  </div>
}

view Directions(way: Way) {
  <Jobs first={way.first} second={way.second}/>
  if in_a_sentence(way.cost.map(quarrels.title)) is some(titles) {
    <p class="cost">"That costs {titles}."</p>
  }
  <ChalkIn cue={way.first}/>
}

view Jobs(first: Cue, second: Cue? = none) {
  <p class="proviso">"From here, with no other jobs:"</p>
  <p><b>"Verse {concert.verse + 1}: "</b> {jotted(first)}</p>
  if second is some(cue) { <p><b>"Verse {concert.verse + 2}: "</b> {jotted(cue)}</p> }
}

// On a phone the slate is out of sight from here, so this says when the jobs are on it.
view ChalkIn(cue: Cue) {
  <div class="row">
    <button class="primary small" on.click={concert.chalk_in(cue)}>"Chalk it in"</button>
    if concert.draft == cue { <i>"It's on the slate."</i> }
  </div>
}
