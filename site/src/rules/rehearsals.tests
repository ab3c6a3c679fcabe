// Evenings for other tests to play. Cues that are drawn at random seldom get far into a story, and
// these do.
import ./cue { Cue }
import ./evening { verse_count }
import ./pencil
import ./rifts { Rift }

pub const seven_mended: List<Cue> = [
  Cue { solo: :felix, fruitcake: :winifred, let_go: :otto },
  Cue { solo: :cedric, fruitcake: :pip, let_go: :gus },
  Cue { solo: :kofi, fruitcake: :gus, let_go: :barnaby },
  Cue { solo: :maud, fruitcake: :iris, let_go: :pip },
  Cue { solo: :felix, fruitcake: :pip, let_go: :barnaby },
]

pub const good_start: List<Cue> = seven_mended[..4]

pub const two_proposals: List<Cue> = [
  Cue { solo: :felix, fruitcake: :barnaby, let_go: :otto },
  Cue { solo: :otto, fruitcake: :gus, let_go: :iris },
  Cue { solo: :noor, let_go: :felix },
  Cue { solo: :felix, fruitcake: :maud, let_go: :dot },
  Cue { solo: :kofi, let_go: :noor },
]

// Those two, and each pencil note sung on to the last verse.
pub const eventful: List<List<Cue>> = [seven_mended, two_proposals] + Rift.all.map(sung_out)

fn sung_out(rift: Rift) -> List<Cue> {
  var cues = pencil.cues_for(rift)
  cues.grow_by(verse_count - cues.size, Cue {})
  cues
}

// Evenings in which the rift's pair come down together, though somebody hasn't had its news.
pub const unheard: List<(Rift, List<Cue>)> = [
  (:knot, [Cue { let_go: :maud }, Cue {}, Cue {}, Cue {}, Cue { let_go: :iris }]),
  (:marrow, [Cue {}, Cue {}, Cue {}, Cue { fruitcake: :iris }, Cue { let_go: :barnaby }]),
  (:fruitcake, [Cue {}, Cue { let_go: :dot }, Cue {}, Cue {}, Cue {}]),
  // Maud has heard this time, and Dot hasn't.
  (
    :fruitcake,
    [Cue { solo: :kofi }, Cue {}, Cue { let_go: :cedric }, Cue {}, Cue { let_go: :gus }],
  ),
  (:punch, [Cue {}, Cue {}, Cue {}, Cue {}, Cue { fruitcake: :dot }]),
  (:letter, [Cue {}, Cue {}, Cue {}, Cue { solo: :felix }, Cue { solo: :noor }]),
  (:rota, [Cue {}, Cue {}, Cue {}, Cue { fruitcake: :iris }, Cue {}]),
]
