// How news travels. Nothing stores what a singer knows, apart from the record of who told whom.
import ./cast { Singer }
import ./formation { Formation }
import ./news { News }

// Verses are counted from 0.
pub data Whisper { verse: Int, news: News, teller: Singer, listener: Singer }

pub fn knows(whispers: [Whisper], singer: Singer, news: News) -> Bool {
  singer == news.source or whispers.any(it => it.listener == singer and it.news == news)
}

// All that's whispered about `topics` in one verse. News makes one hop in a verse, since a teller
// has to know it from the `earlier` whispers.
pub fn spread(
  verse: Int,
  formation: Formation,
  topics: [News],
  earlier: [Whisper],
) -> List<Whisper> {
  // News only passes between singers in earshot, from one who knows it to one who may hear it.
  claim every it in result {
    it.verse == verse
      and topics.has(it.news)
      and it.news.is_for(it.listener)
      and formation.can_talk(it.teller, it.listener)
      and knows(earlier, it.teller, it.news)
      and not knows(earlier, it.listener, it.news)
  }

  claim has_one_teller_each(result)

  // Wherever it can pass, it does.
  claim every news in topics {
    every listener: Singer {
      if can_hear(listener, news, formation, earlier) {
        knows(earlier, listener, news) or knows(result, listener, news)
      }
    }
  }

  topics.flat_map(news => Singer.all.filter_map(listener => {
    teller = try teller_for(listener, news, formation, earlier)
    some(Whisper { verse, news, teller, listener })
  }))
}

// Nobody has the same news from two people.
pub spec fn has_one_teller_each(whispers: [Whisper]) -> Bool {
  every a in whispers {
    every b in whispers {
      if a.listener == b.listener and a.news == b.news { a.teller == b.teller }
    }
  }
}

pub spec fn can_hear(
  listener: Singer,
  news: News,
  formation: Formation,
  earlier: [Whisper],
) -> Bool {
  news.is_for(listener) and any teller: Singer {
    formation.can_talk(teller, listener) and knows(earlier, teller, news)
  }
}

// If several neighbours could tell the listener, the news's own source speaks first.
fn teller_for(listener: Singer, news: News, formation: Formation, earlier: [Whisper]) -> Singer? {
  claim (result is not none)
    == (can_hear(listener, news, formation, earlier) and not knows(earlier, listener, news))

  if not news.is_for(listener) or knows(earlier, listener, news) { return none }
  if formation.can_talk(news.source, listener) { return news.source }
  Singer.all.first_where(it => formation.can_talk(it, listener) and knows(earlier, it, news))
}
