// The story of the party.
import ../chalk/figure { Faces }
import ../chalk/lettering { Squeaky }
import ../rules/chord { Chord, are_basses_in_rafters, chord_of }
import ../rules/evening { Evening }
import ../rules/formation { Formation }
import ../rules/landing { Landing, landings }
import ../rules/near_miss { near_misses }
import ../story/party
import ../story/quarrels
import ./sight

pub view Afterparty(evening: Evening) {
  live formation = evening.formation()
  live last_chord = chord_of(@formation)
  live misses = near_misses(evening)

  <article class="afterparty">
    <div id={sight.id_of(:party_opening)}>
      <h2><Squeaky text={party.title(@last_chord)} rise={3.0}/></h2>
      <p class="harmony">{party.harmony(@last_chord, @formation)}</p>
      <p>{party.opening(@last_chord)}</p>
    </div>
    if are_basses_in_rafters(@formation) { <p class="basses">{party.basses_in_rafters}</p> }
    if not evening.mendings.is_empty() { <h3><Squeaky text="And Afterwards"/></h3> }
    for mending in evening.mendings key mending.rift {
      <p class="epilogue">{party.epilogue(mending.rift)}</p>
    }
    if not @misses.is_empty() { <h3><Squeaky text="So Nearly"/></h3> }
    for miss in @misses {
      <p class="near-miss">
        <Faces singers={quarrels.pair(miss.rift)}/>
        {party.so_nearly(miss)}
      </p>
    }
    <h3><Squeaky text="How They Came Down"/></h3>
    for at, landing in landings(@formation) key at {
      <Descent landing={landing} formation={@formation} last_chord={@last_chord}/>
    }
    <p class="farewell">{party.farewell(not evening.mendings.is_empty())}</p>
  </article>
}

view Descent(landing: Landing, formation: Formation, last_chord: Chord) {
  <div class="landing">
    <p><b>{party.descent(landing)}</b></p>
    for singer in landing.huddle {
      <p class="night">
        <Faces singers={[singer]}/>
        {party.night_of(singer, last_chord.has(formation.spot(singer).pitch))}
      </p>
    }
  </div>
}
