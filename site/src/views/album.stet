// The scrapbook's pages.
import ../chalk/figure { Faces }
import ../chalk/lettering { Squeaky }
import ../rules/chord { Chord }
import ../rules/rifts { Rift }
import ../scrapbook { Memories }
import ../story/party
import ../story/quarrels

pub view Album(memories: Memories) {
  <h2><Squeaky text="The Scrapbook" rise={3.0}/></h2>
  <p class="totals">
    "{memories.rifts.size} of {Rift.all.size} reconciliations · "
    "{memories.parties.size} of {Chord.all.size} parties · "
    "most in one evening: {memories.most_mended}"
  </p>
  <ul class="snapshots">
    for rift in Rift.all {
      is_found = memories.rifts.has(rift)
      <li class.found={is_found}>
        <Faces singers={quarrels.pair(rift)}/>
        <b>{quarrels.title(rift)}</b>
        <i>
          if is_found { {party.epilogue(rift)} } else { "Not yet." }
        </i>
      </li>
    }
  </ul>
  <ul class="tickets">
    for ending in Chord.all {
      is_found = memories.parties.has(ending)
      <li class.found={is_found}>
        "{ending.label}: " if is_found { <b>{party.title(ending)}</b> } else { "?" }
      </li>
    }
  </ul>
}
