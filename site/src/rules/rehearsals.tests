// Evenings for other tests to play. Cues that are drawn at random seldom get far into a story, and
// these do.
import ./cast { Singer }
import ./cue { Cue, Job }
import ./evening { verse_count }
import ./pencil
import ./rifts { Rift }

pub const seven_mended: List<Cue> = [
  Cue { solo: :felix, fruitcake: :winifred, let_go: :otto },
  Cue { solo: :cedric, fruitcake: :pip, let_go: :gus },
  Cue { solo: :kofi, fruitcake: :gus, let_go: :barnaby },
  Cue { solo: :maud, fruitcake: :iris, let_go: :pip },
  Cue { solo: :felix, fruitcake: :pip, let_go: :barnaby },
]

pub const good_start: List<Cue> = seven_mended[..4]

pub const two_proposals: List<Cue> = [
  Cue { solo: :felix, fruitcake: :barnaby, let_go: :otto },
  Cue { solo: :otto, fruitcake: :gus, let_go: :iris },
  Cue { solo: :noor, let_go: :felix },
  Cue { solo: :felix, fruitcake: :maud, let_go: :dot },
  Cue { solo: :kofi, let_go: :noor },
]

// Those two, and each pencil note sung on to the last verse.
pub const eventful: List<List<Cue>> =
  [seven_mended, two_proposals] + Rift.all.map(rift => sung_out(pencil.cues_for(rift)))

// These verses, and then the rest of the carol with no jobs.
pub fn sung_out(start: [Cue]) -> List<Cue> {
  var cues: List<Cue> = start
  cues.grow_by(verse_count - cues.size, Cue {})
  cues
}

// Each evening that comes of giving, moving or taking back one job in an eventful one.
pub fn one_job_from_eventful() -> List<List<Cue>> {
  var evenings = List<List<Cue>>()
  for cues in eventful {
    for verse in 0..verse_count {
      for job in Job.all {
        for singer in Singer.all {
          var strayed = copy cues
          strayed[verse] = cues[verse].toggled(job, singer)
          evenings.push(strayed)
        }
      }
    }
  }

  evenings
}

// Evenings in which the rift's pair come down together, though somebody hasn't had its news.
pub const unheard: List<(Rift, List<Cue>)> = [
  (:knot, [Cue { let_go: :maud }, Cue {}, Cue {}, Cue {}, Cue { let_go: :iris }]),
  (:marrow, [Cue {}, Cue {}, Cue {}, Cue { fruitcake: :iris }, Cue { let_go: :barnaby }]),
  (:fruitcake, [Cue {}, Cue { let_go: :dot }, Cue {}, Cue {}, Cue {}]),
  // Maud has heard this time, and Dot hasn't.
  (
    :fruitcake,
    [Cue { solo: :kofi }, Cue {}, Cue { let_go: :cedric }, Cue {}, Cue { let_go: :gus }],
  ),
  (:punch, [Cue {}, Cue {}, Cue {}, Cue {}, Cue { fruitcake: :dot }]),
  (:letter, [Cue {}, Cue {}, Cue {}, Cue { solo: :felix }, Cue { solo: :noor }]),
  (:rota, [Cue {}, Cue {}, Cue {}, Cue { fruitcake: :iris }, Cue {}]),
]
