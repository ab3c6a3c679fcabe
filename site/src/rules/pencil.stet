// The last conductor's pencil notes, which give a way to each reconciliation. They're the game's
// hints, and also the evidence that every one of them can be reached.
import ./cue { Cue }
import ./evening { perform }
import ./rifts { Rift }

// The cues run from the first verse to the one in which the rift is mended.
pub fn cues_for(rift: Rift) -> List<Cue> {
  match rift {
    :duet => [Cue { let_go: :barnaby }]
    :knot => [Cue { let_go: :otto }, Cue { solo: :otto }]
    :marrow => [Cue { let_go: :cedric }, Cue { solo: :cedric, let_go: :gus }, Cue { solo: :cedric }]
    :fruitcake => [Cue { let_go: :cedric }, Cue { let_go: :dot }]
    :punch => [Cue { solo: :kofi, let_go: :barnaby }, Cue { let_go: :gus }, Cue {}]
    :letter => toward_the_letter
    :rota => [
      Cue { solo: :maud, fruitcake: :gus, let_go: :cedric },
      Cue { solo: :cedric, let_go: :gus },
      Cue {},
      Cue {},
    ]
    :wedding => toward_the_letter + [Cue {}]
    :voyage => [
      Cue { solo: :kofi, let_go: :noor },
      Cue {},
      Cue { let_go: :barnaby },
      Cue { let_go: :gus },
      Cue {},
    ]
  }
}

const toward_the_letter: List<Cue> = [
  Cue { solo: :felix, fruitcake: :winifred, let_go: :otto },
  Cue { fruitcake: :pip },
  Cue { solo: :felix },
  Cue { let_go: :pip },
]

// The build plays each of these evenings through.
const is_every_rift_reached: Bool = Rift.all.all(rift => perform(cues_for(rift)).is_mended(rift))

pub proof fn every_rift_can_be_mended() { claim is_every_rift_reached }
