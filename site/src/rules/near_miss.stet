// The rifts that the party notices were so nearly mended.
import ./cast { Singer }
import ./evening { Evening }
import ./news { News }
import ./rifts { Rift }

// The `actors` are those whom the party's line shows acting on the rift's news. The two proposals
// have no near miss.
pub table NearMiss | rift: Rift | actors: List<Singer> {
  duet             | :duet      | [:barnaby]
  knot             | :knot      | [:winifred]
  marrow           | :marrow    | [:gus]
  fruitcake        | :fruitcake | [:maud, :dot]
  punch            | :punch     | [:kofi]
  letter           | :letter    | [:pip]
  rota             | :rota      | [:maud]
}

// Each is named for its rift, and only a proposal goes without.
claim every miss: NearMiss { miss.name == miss.rift.name }

claim every rift: Rift {
  NearMiss.all.any(it => it.rift == rift) == (rift is not (:wedding | :voyage))
}

pub fn near_misses(evening: Evening) -> List<NearMiss> {
  // They're just the unmended rifts whose pair end in one huddle, and whose line can be told.
  claim every miss: NearMiss {
    result.has(miss)
      == (not evening.is_mended(miss.rift)
        and (any huddle in evening.formation().huddles() {
          huddle.has(miss.rift.hearer) and huddle.has(miss.rift.other)
        })
        and has_heard_enough(evening, miss))
  }

  // They come in the programme's order, and none comes twice.
  claim every at in 1..result.size { Int(result[at - 1].rift) < Int(result[at].rift) }

  // The party has an epilogue for each mending, and no rift gets both.
  claim every mending in evening.mendings { result.all(it => it.rift != mending.rift) }

  huddles = evening.formation().huddles()
  NearMiss.all.filter(miss => {
    rift = miss.rift
    not evening.is_mended(rift)
      and huddles.any(huddle => huddle.has(rift.hearer) and huddle.has(rift.other))
      and miss.actors.all(actor => evening.knows(actor, rift.news))
  })
}

// Nobody acts on news that hasn't reached them. This is read from the party's lines, and names
// everyone, so that it can't be undone by a slip in a table or in `knows`.
spec fn has_heard_enough(evening: Evening, miss: NearMiss) -> Bool {
  match miss {
    :duet => true  // The apology is Barnaby's own, and Iris does nothing.
    :knot => was_told(evening, :winifred, :knot)
    :marrow => was_told(evening, :gus, :goat)
    :fruitcake => was_told(evening, :maud, :tea) and was_told(evening, :dot, :tea)
    :punch => was_told(evening, :kofi, :wassail)
    :letter => was_told(evening, :pip, :clock)
    :rota => was_told(evening, :maud, :leeks)
  }
}

spec fn was_told(evening: Evening, singer: Singer, news: News) -> Bool {
  any it in evening.whispers { it.listener == singer and it.news == news }
}
