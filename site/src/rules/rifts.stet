// The choir's unfinished business, and what it takes to settle each piece of it.
import ./cast { Singer, Tie }
import ./gossip { Whisper, knows }
import ./news { News }

// Who has to have heard a rift's news. With `first_hand`, it has to come from its source.
pub type Need = one | both | first_hand

// A rift is mended when its two singers are in earshot and its news has reached the `hearer`. If it
// `follows` another, the news's source says nothing until that one has been mended.
pub table Rift | hearer: Singer | other: Singer | news: News | need: Need  | follows: Rift? {
  duet         | :iris          | :barnaby      | :sorry     | :one        | none
  knot         | :winifred      | :otto         | :knot      | :first_hand | none
  marrow       | :gus           | :cedric       | :goat      | :one        | none
  fruitcake    | :maud          | :dot          | :tea       | :both       | none
  punch        | :kofi          | :dot          | :wassail   | :one        | :duet
  letter       | :pip           | :felix        | :clock     | :one        | :knot
  rota         | :maud          | :iris         | :leeks     | :one        | :marrow
  wedding      | :noor          | :felix        | :ring      | :one        | :letter
  voyage       | :noor          | :kofi         | :boat      | :one        | :punch
}

// Nobody is moved to speak by a reconciliation that they had no part in.
claim every rift: Rift {
  if rift.follows is some(first) { first.involves(rift.news.source) }
}

// Each piece of news belongs to one rift, so no second rift can set it going early.
claim every news: News { Rift.all.count(rift => rift.news == news) == 1 }

pub fn Rift.involves(self, singer: Singer) -> Bool { singer == @hearer or singer == @other }

pub fn Rift.tie(self) -> Tie { Tie { one: @hearer, other: @other } }

// Noor will say yes only once.
pub fn Rift.rival(self) -> Rift? {
  match self {
    :wedding => :voyage
    :voyage => :wedding
    else => none
  }
}

pub fn Rift.is_informed(self, whispers: [Whisper]) -> Bool {
  match @need {
    :one => knows(whispers, @hearer, @news)
    :both => knows(whispers, @hearer, @news) and knows(whispers, @other, @news)
    :first_hand => whispers.any(it => @is_heard_in(it) and it.teller == @news.source)
  }
}

// Whether this is the whisper by which the rift's news reaches its hearer.
pub fn Rift.is_heard_in(self, whisper: Whisper) -> Bool {
  whisper.news == @news and whisper.listener == @hearer
}
