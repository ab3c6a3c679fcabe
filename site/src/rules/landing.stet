// Where everyone comes down after the last chord.
import ./cast { Singer }
import ./formation { Formation }

// The hall has six tiers, from the floor up.
table tier_at(pitch: Int) -> Int {
  0..=1  => 0
  2..=3  => 1
  4..=5  => 2
  6..=7  => 3
  8..=10 => 4
  else   => 5
}

// Each tier's places are filled in this order.
pub table Place | tier: Int | words: Str {
  laps          | 0         | "in the front row's laps"
  wellingtons   | 0         | "among the wet wellingtons"
  lost_property | 0         | "in the lost property box"
  doormat       | 0         | "on the doormat, across the WELCOME"
  mince_pies    | 1         | "beside the mince pies"
  manger        | 1         | "in the manger"
  radiator      | 1         | "astride the radiator, briefly"
  trolley       | 1         | "on the sherry trolley, which sets off"
  bran_tub      | 1         | "in the bran tub"
  piano         | 2         | "on the piano"
  horse         | 2         | "on the back half of the pantomime horse"
  tombola       | 2         | "on the tombola, which is still turning"
  lectern       | 2         | "across the lectern"
  wendy_house   | 2         | "in the Wendy house, by the chimney"
  tree          | 3         | "in the Christmas tree"
  cupboard      | 3         | "on top of the hymn book cupboard"
  net           | 3         | "in the badminton net"
  banner        | 3         | "behind the Brownies' banner"
  pike          | 3         | "by way of the stuffed pike"
  paper_chains  | 4         | "through the paper chains"
  mistletoe     | 4         | "with most of the mistletoe"
  glitter_ball  | 4         | "round and round the glitter ball"
  beanstalk     | 4         | "by last year's beanstalk"
  hoop          | 4         | "through the basketball hoop, for two points"
  picture_rail  | 4         | "along the picture rail, dusting it"
  ladder        | 5         | "by ladder, at midnight"
  bell_rope     | 5         | "by the bell rope, at some volume"
  umbrella      | 5         | "under a borrowed umbrella"
  bucket        | 5         | "in the roofer's bucket"
}

pub data Landing { singers: List<Singer>, place: Place }

// Those who hang together come down together, in a place that suits their average height.
pub fn landings(formation: Formation) -> List<Landing> {
  claim result.map(it => it.singers) == formation.huddles()

  // No two landings are told as being in the same place.
  claim every later in 0..result.size {
    every earlier in 0..later { result[earlier].place.words != result[later].place.words }
  }

  var told = List<Landing>()
  for singers in formation.huddles() {
    tier = tier_at(singers.sum(it => Int(formation.spot(it).pitch)) / singers.size)
    free = Place.all.filter(place => told.all(it => it.place != place))
    place =
      free.min_by(it => (it.tier - tier).abs()) else panic("there are more places than singers")
    told.push(Landing { singers, place })
  }

  told
}
