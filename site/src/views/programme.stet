// The paper programme beside the slate, which has all of the evening's words.
import ../concert
import ../rules/evening { verse_count }
import ./business { Business }

pub view Programme() {
  <aside class="programme light" aria-label="The programme">
    <p class="tally" role="status">
      "Verse {concert.verse + 1} of {verse_count} · {concert.tonight.mendings.size} mended"
    </p>
    <div class="leaf"><Business/></div>
  </aside>
}
