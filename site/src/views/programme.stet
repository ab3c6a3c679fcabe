// The paper programme beside the slate, which has all of the evening's words.
import widgets/tabs
import ../concert { Stage }
import ../rules/evening { verse_count }
import ./afterparty { Afterparty }
import ./business { Business }
import ./chronicle { Chronicle }
import ./sight

table Leaf | label: Str {
  business | "Unfinished business"
  story    | "Story so far"
  party    | "Party"
}

table leaf_for(stage: Stage) -> Leaf {
  :choosing  => :business
  :listening => :story
  :party     => :party
}

pub view Programme() {
  <aside class="programme light" aria-label="The programme">
    <p class="tally" role="status">
      "Verse {concert.verse + 1} of {verse_count} · {concert.tonight.mendings.size} mended"
    </p>
    // The key turns to the right leaf whenever the stage changes.
    <Leaves key={concert.stage} stage={concert.stage}/>
  </aside>
}

view Leaves(stage: Stage) {
  var leaf = leaf_for(stage)

  task show_opening { sight.after_turning_to(stage) }

  <tabs.Tabs
    id="leaves"
    class="leaves"
    aria-label="Leaves of the programme"
    items={Leaf.all.filter(it => it != :party or stage == :party)}
    selected={@leaf}
    on.select={@leaf = value}
  >
    view label(item) { {item.label} }
  </tabs.Tabs>
  <tabs.Panel id="leaves" class="leaf" key={@leaf}>
    match @leaf {
      :business => <Business/>
      :story => <Chronicle evening={concert.tonight}/>
      :party => <Afterparty evening={concert.tonight}/>
    }
  </tabs.Panel>
}
