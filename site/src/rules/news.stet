// The things that can be whispered, and who may be told each of them.
import ./cast { Singer }

// A secret is told to anyone at all, this being a village. A recipe is only told to cooks. An
// apology or a proposal is for one person, so nobody else can carry it.
pub type Kind = secret | recipe | apology(to: Singer) | proposal(to: Singer)

// At first, only its source knows a piece of news.
pub table News | kind: Kind       | source: Singer {
  sorry        | :apology(:iris)  | :barnaby
  knot         | :secret          | :otto
  goat         | :secret          | :noor
  tea          | :recipe          | :cedric
  wassail      | :recipe          | :barnaby
  clock        | :secret          | :winifred
  leeks        | :secret          | :gus
  ring         | :proposal(:noor) | :felix
  boat         | :proposal(:noor) | :kofi
}

pub fn News.is_for(self, listener: Singer) -> Bool {
  // Nobody is left out. evening.stet proves that nobody else is let in.
  claim if @kind == :secret or (@kind == :recipe and listener.is_cook) { result }
  claim if @kind == :apology(listener) or @kind == :proposal(listener) { result }

  match @kind {
    :secret => true
    :recipe => listener.is_cook
    :apology(to) | :proposal(to) => listener == to
  }
}
