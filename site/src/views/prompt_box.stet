// Where the conductor asks the prompter, and reads the answer.
import ../concert
import ../rules/chord { Chord }
import ../rules/cue { Cue }
import ../rules/ending { Ending }
import ../rules/prompter { Way }
import ../rules/rifts { Rift }
import ../scrapbook
import ../story/quarrels
import ../story/wording { in_a_sentence, jotted }

const no_way = "There's no way from here."

pub view RiftPrompter(rift: Rift) {
  <div class="prompter">
    <button class="small ask" on.click={concert.ask_about(rift)}>"Ask the prompter"</button>
    <div role="status">
      if concert.advice.get(rift) is some(advice) {
        <div class="answer">
          match advice {
            :way(way) => <Directions way={way}/>
            :not_soon => <p>"Not in the next two verses."</p>
            :no_way => <p>{no_way}</p>
          }
        </div>
      }
    </div>
  </div>
}

view Directions(way: Way) {
  <p class="proviso">"From here, with no other jobs:"</p>
  <Jobs verse={concert.verse} cue={way.first}/>
  if way.second is some(cue) { <Jobs verse={concert.verse + 1} cue={cue}/> }
  if in_a_sentence(way.cost.map(quarrels.title)) is some(titles) {
    <p class="cost">"That costs {titles}."</p>
  }
  <ChalkIn cue={way.first}/>
}

pub view ChordPrompter() {
  live lacking = Chord.all.filter(it => not scrapbook.memories.parties.has(it))

  <div class="prompter last-verse" role="group" aria-labelledby="ask-for-chord">
    <p id="ask-for-chord"><b>"Ask the prompter for a last chord"</b></p>
    <div class="chords">
      for chord in Chord.all {
        <ChordButton chord={chord} is_lacking={@lacking.has(chord)}/>
      }
    </div>
    if not @lacking.is_empty() {
      <p class="legend" id="lacking"><Star/> " Its party isn't in your scrapbook yet."</p>
    }
    <div role="status">
      if concert.chord_advice is some((chord, ending)) {
        <LastVerse chord={chord} ending={ending}/>
      }
    </div>
  </div>
}

view ChordButton(chord: Chord, is_lacking: Bool) {
  <button
    class="small ask"
    aria-describedby={if is_lacking { some("lacking") } else { none }}
    on.click={concert.ask_for(chord)}
  >
    {chord.label}
    if is_lacking { <Star/> }
  </button>
}

view Star() { <span class="star" aria-hidden="true">"★"</span> }

view LastVerse(chord: Chord, ending: Ending?) {
  <div class="answer">
    <p class="proviso">"To end on {chord.label}:"</p>
    if ending is some(it) {
      <Jobs verse={concert.verse} cue={it.cue}/>
      <p>"The evening will end with {it.mended} mended."</p>
      <ChalkIn cue={it.cue}/>
    } else {
      <p>{no_way}</p>
    }
  </div>
}

view Jobs(verse: Int, cue: Cue) {
  <p><b>"Verse {verse + 1}: "</b> {jotted(cue)}</p>
}

// On a phone the slate is out of sight from here, so this says when the jobs are on it.
view ChalkIn(cue: Cue) {
  <div class="row">
    <button class="primary small" on.click={concert.chalk_in(cue)}>"Chalk it in"</button>
    if concert.draft == cue { <i>"It's on the slate."</i> }
  </div>
}
