// What this browser has seen, over all of its evenings.
import json { Json }
import storage
import ./rules/chord { Chord, chord_of }
import ./rules/evening { Evening }
import ./rules/rifts { Rift }

pub data Memories { rifts: List<Rift> = [], parties: List<Chord> = [], most_mended: Int = 0 }
Memories is Json

live saved = storage.slot("scrapbook", Memories {})
pub live memories = @saved.value

pub fn remember(evening: Evening) { @saved.change(it => it.add(evening)) }

fn Memories.add(edit self, evening: Evening) {
  @rifts = Rift.all.filter(rift => @rifts.has(rift) or evening.is_mended(rift))
  @most_mended = max(@most_mended, evening.mendings.size)
  ending = chord_of(evening.formation())
  if evening.is_over() and not @parties.has(ending) { @parties.push(ending) }
}
