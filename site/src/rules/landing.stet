// Where everyone comes down after the last chord.
import ./cast { Singer }
import ./formation { Formation }

// The hall has six tiers, from the floor up.
table tier_at(pitch: Int) -> Int {
  0..=1  => 0
  2..=3  => 1
  4..=5  => 2
  6..=7  => 3
  8..=10 => 4
  else   => 5
}

// Each tier's places are filled in this order. story/places.stet has their words.
pub table Place | tier: Int {
  laps          | 0
  wellingtons   | 0
  lost_property | 0
  doormat       | 0
  mince_pies    | 1
  manger        | 1
  radiator      | 1
  trolley       | 1
  bran_tub      | 1
  piano         | 2
  horse         | 2
  tombola       | 2
  lectern       | 2
  wendy_house   | 2
  tree          | 3
  cupboard      | 3
  net           | 3
  banner        | 3
  pike          | 3
  paper_chains  | 4
  mistletoe     | 4
  glitter_ball  | 4
  beanstalk     | 4
  hoop          | 4
  picture_rail  | 4
  ladder        | 5
  bell_rope     | 5
  umbrella      | 5
  bucket        | 5
}

// A huddle is just singers whom the dotted lines join. With a place to come down, it's a landing.
pub data Landing { huddle: List<Singer>, place: Place }

// Each huddle comes down together, in a place that suits its average height.
pub fn landings(formation: Formation) -> List<Landing> {
  claim result.map(it => it.huddle) == formation.huddles()

  // No two landings are in the same place.
  claim every later in 0..result.size {
    every earlier in 0..later { result[earlier].place != result[later].place }
  }

  var landed = List<Landing>()
  for huddle in formation.huddles() {
    tier = tier_at(huddle.sum(it => Int(formation.spot(it).pitch)) / huddle.size)
    free = Place.all.filter(place => landed.all(it => it.place != place))

    // No tier is known to run out of places, but that isn't proved. If one did, a place at the
    // wrong height would be better than a place used twice, or no party.
    place = free.min_by(it => (it.tier - tier).abs()) else panic("a huddle has no place left")
    landed.push(Landing { huddle, place })
  }

  landed
}
