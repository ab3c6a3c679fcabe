import ./model { Model }
import ./rehearsals

fn mended(cues: [Cue]) -> List<Rift> { perform(cues).mendings.map(it => it.rift) }

test "a conductor who does nothing mends nothing" { expect mended([Cue {}; 5]).is_empty() }

test "Barnaby drifts to Iris and apologises, and from then on they tug each other" {
  evening = perform([Cue { let_go: :barnaby }])
  expect evening.mendings == [Mending { verse: 0, rift: :duet }]
  expect evening.preview(Cue { fruitcake: :iris }).spot(:barnaby).pitch == 8
  expect Evening().preview(Cue { fruitcake: :iris }).spot(:barnaby).pitch == 9
}

test "Barnaby keeps his recipe until the verse after his apology" {
  first = perform([Cue { let_go: :barnaby }])
  expect first.formation().can_talk(:barnaby, :otto) and not first.knows(:otto, :wassail)
  expect perform([Cue { let_go: :barnaby }, Cue {}]).knows(:otto, :wassail)
}

test "two who meet before the news has reached them stay at odds" {
  evening = perform([Cue {}, Cue { let_go: :dot }])
  expect evening.formation().can_talk(:maud, :dot) and not evening.is_mended(:fruitcake)
  expect mended([Cue { let_go: :cedric }, Cue { let_go: :dot }]) == [:fruitcake]
}

test "Otto's confession is no good once Winifred has had it from somebody else" {
  expect mended([Cue { let_go: :otto }, Cue { solo: :otto }]) == [:knot]

  too_late = perform([Cue {}, Cue {}, Cue {}, Cue { solo: :otto }, Cue { let_go: :otto }])
  expect too_late.formation().can_talk(:otto, :winifred) and too_late.knows(:winifred, :knot)
  expect not too_late.is_mended(:knot)
}

test "the draught changes sides with each verse" {
  evening = perform([Cue { let_go: :iris }; 5])
  expect evening.formations.map(it => Int(it.spot(:iris).column)) == [7, 4, 7, 4, 7]
  expect evening.is_over()
}

test "a very good evening mends seven" {
  expect mended(rehearsals.seven_mended)
    == [:knot, :duet, :marrow, :letter, :punch, :rota, :wedding]
}

test "if both proposals reach Noor in one verse, she accepts Felix" {
  formation = Formation()
    .moved(Cue { solo: :felix, let_go: :kofi }, [], :leftward)
    .moved(Cue { let_go: :kofi }, [], :leftward)
  whispers = spread(0, formation, [:ring, :boat], [])
  expect whispers.size == 2

  var mendings = List<Mending>()
  reconcile(edit mendings, 0, formation, whispers)
  expect mendings == [Mending { verse: 0, rift: :wedding }]
}

fn expect_to_match_model(cues: [Cue]) {
  var evening = Evening(), plain = Model {}
  for cue in cues {
    evening.sing(cue)
    plain.sing(cue)
    expect evening.mendings.map(it => it.rift) == plain.mended
    for singer in Singer.all {
      spot = evening.formation().spot(singer)
      expect spot.column == plain.column(singer) and spot.pitch == plain.pitches[singer]
      expect News.all.all(news => evening.knows(singer, news) == plain.knows(singer, news))
    }
  }
}

test "any evening agrees with the plain model" (cues: [Cue; 5]) { expect_to_match_model(cues) }

test "every evening within one job of an eventful one agrees with the plain model" {
  for cues in rehearsals.eventful + rehearsals.one_job_from_eventful() {
    expect_to_match_model(cues)
  }
}
