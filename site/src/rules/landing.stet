// Where everyone comes down after the last chord.
import ./cast { Singer }
import ./formation { Formation }

// The hall has six tiers, from the floor up.
table tier_at(pitch: Int) -> Int {
  0..=1  => 0
  2..=3  => 1
  4..=5  => 2
  6..=7  => 3
  8..=10 => 4
  else   => 5
}

pub table Place | tier: Int | words: Str {
  laps          | 0         | "in the front row's laps"
  mince_pies    | 1         | "beside the mince pies"
  piano         | 2         | "on the piano"
  tree          | 3         | "in the Christmas tree"
  paper_chains  | 4         | "through the paper chains"
  ladder        | 5         | "by ladder, at midnight"
}

pub data Landing { singers: List<Singer>, place: Place }

// Those who hang together come down together, in a place that suits their average height.
pub fn landings(formation: Formation) -> List<Landing> {
  claim result.map(it => it.singers) == formation.huddles()

  // No two landings are told as being in the same place.
  claim every later in 0..result.size {
    every earlier in 0..later { result[earlier].place.words != result[later].place.words }
  }

  var told = List<Landing>()
  for singers in formation.huddles() {
    tier = tier_at(singers.sum(it => Int(formation.spot(it).pitch)) / singers.size)
    told.push(Landing { singers, place: Place.all[tier] })
  }

  told
}
