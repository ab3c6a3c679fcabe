// The Little Umbrage Choral Society.
import ./stave { Pitch }

pub type Voice = soprano | alto | tenor | bass

// The singers are listed from left to right, as the helium leaves them. The basses have the biggest
// lungs, so they took in the most.
pub table Singer | label: Str | voice: Voice | first_pitch: Pitch | is_cook: Bool {
  cedric         | "Cedric"   | :tenor       | 3                  | true
  barnaby        | "Barnaby"  | :bass        | 9                  | true
  noor           | "Noor"     | :alto        | 5                  | false
  felix          | "Felix"    | :tenor       | 1                  | false
  iris           | "Iris"     | :soprano     | 9                  | false
  maud           | "Maud"     | :alto        | 4                  | true
  otto           | "Otto"     | :bass        | 8                  | true
  gus            | "Gus"      | :bass        | 10                 | false
  kofi           | "Kofi"     | :tenor       | 2                  | true
  pip            | "Pip"      | :soprano     | 9                  | false
  dot            | "Dot"      | :alto        | 4                  | true
  winifred       | "Winifred" | :soprano     | 10                 | false
}

// A friendship, which tugs in both directions.
pub data Tie { one: Singer, other: Singer }

pub fn Tie.joins(self, a: Singer, b: Singer) -> Bool {
  (@one == a and @other == b) or (@one == b and @other == a)
}

pub const old_friends: List<Tie> = [
  Tie { one: :otto, other: :gus },
  Tie { one: :cedric, other: :felix },
  Tie { one: :noor, other: :maud },
]
