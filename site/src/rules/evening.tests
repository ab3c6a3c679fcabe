import ./cue { Job }
import ./pencil

fn mended(cues: [Cue]) -> List<Rift> { perform(cues).mendings.map(it => it.rift) }

test "a conductor who does nothing mends nothing" { expect mended([Cue {}; 5]).is_empty() }

test "Barnaby drifts to Iris and apologises, and from then on they tug each other" {
  evening = perform([Cue { let_go: :barnaby }])
  expect evening.mendings == [Mending { verse: 0, rift: :duet }]
  expect evening.preview(Cue { fruitcake: :iris }).spot(:barnaby).pitch == 8
  expect Evening().preview(Cue { fruitcake: :iris }).spot(:barnaby).pitch == 9
}

test "Barnaby keeps his recipe until the verse after his apology" {
  first = perform([Cue { let_go: :barnaby }])
  expect first.formation().can_talk(:barnaby, :otto) and not first.knows(:otto, :wassail)
  expect perform([Cue { let_go: :barnaby }, Cue {}]).knows(:otto, :wassail)
}

test "two who meet before the news has reached them stay at odds" {
  evening = perform([Cue {}, Cue { let_go: :dot }])
  expect evening.formation().can_talk(:maud, :dot) and not evening.is_mended(:fruitcake)
  expect mended([Cue { let_go: :cedric }, Cue { let_go: :dot }]) == [:fruitcake]
}

test "Otto's confession is no good once Winifred has had it from somebody else" {
  expect mended([Cue { let_go: :otto }, Cue { solo: :otto }]) == [:knot]

  too_late = perform([Cue {}, Cue {}, Cue {}, Cue { solo: :otto }, Cue { let_go: :otto }])
  expect too_late.formation().can_talk(:otto, :winifred) and too_late.knows(:winifred, :knot)
  expect not too_late.is_mended(:knot)
}

test "the draught changes sides with each verse" {
  evening = perform([Cue { let_go: :iris }; 5])
  expect evening.formations.map(it => Int(it.spot(:iris).column)) == [7, 4, 7, 4, 7]
  expect evening.is_over()
}

test "a very good evening mends seven" {
  expect mended([
    Cue { solo: :felix, fruitcake: :winifred, let_go: :otto },
    Cue { solo: :cedric, fruitcake: :pip, let_go: :gus },
    Cue { solo: :kofi, fruitcake: :gus, let_go: :barnaby },
    Cue { solo: :maud, fruitcake: :iris, let_go: :pip },
    Cue { solo: :felix, fruitcake: :pip, let_go: :barnaby },
  ]) == [:knot, :duet, :marrow, :letter, :punch, :rota, :wedding]
}

test "if both proposals reach Noor in one verse, she accepts Felix" {
  formation = Formation()
    .moved(Cue { solo: :felix, let_go: :kofi }, [], :leftward)
    .moved(Cue { let_go: :kofi }, [], :leftward)
  whispers = spread(0, formation, [:ring, :boat], [])
  expect whispers.size == 2

  var mendings = List<Mending>()
  reconcile(edit mendings, 0, formation, whispers)
  expect mendings == [Mending { verse: 0, rift: :wedding }]
}

// The game written a second time, with a queue of singers and a set of who knows what.
type Model {
  order: List<Singer> = Singer.all,
  pitches: Map<Singer, Int> = Map.of(Singer.all, singer => (singer, Int(singer.first_pitch))),
  known: Set<(Singer, News)> = Set.of(News.all.map(news => (news.source, news))),
  friends: List<(Singer, Singer)> = [(:otto, :gus), (:cedric, :felix), (:noor, :maud)],
  mended: List<Rift> = [],
}

fn Model.column(self, singer: Singer) -> Int { @order.find(singer) else panic("a singer is lost") }

fn Model.are_near(self, a: Singer, b: Singer) -> Bool {
  across = F64(80 * (@column(a) - @column(b)))
  down = F64(40 * (@pitches[a] - @pitches[b]))
  a != b and (across * across + down * down).sqrt() <= 172.0
}

fn Model.shift(edit self, singer: Singer, direction: Int) {
  @pitches[singer] += 3 * direction
  for (a, b) in @friends {
    if a == singer { @pitches[b] += direction }
    if b == singer { @pitches[a] += direction }
  }
}

fn Model.move(edit self, cue: Cue, drift: Int) {
  if cue.solo is some(singer) { @shift(singer, 1) }
  if cue.fruitcake is some(singer) { @shift(singer, -1) }
  for singer in Singer.all { @pitches[singer] = @pitches[singer].clamp(0, 12) }
  if cue.let_go is some(singer) {
    from = @column(singer)
    @order.remove(from)
    @order.insert((from + drift).clamp(0, 11), singer)
  }
}

fn Model.talk(edit self) {
  before = copy self
  for rift in Rift.all {
    if rift.follows is some(first) and not before.mended.has(first) { continue }
    for listener in Singer.all {
      is_told = Singer.all.any(it => before.known.has((it, rift.news)) and @are_near(it, listener))
      if is_told and rift.news.is_for(listener) { @known.add((listener, rift.news)) }
    }

    is_willing = match rift {
      :knot => not before.known.has((:winifred, :knot))
      :fruitcake => @known.has((:dot, :tea))
      :wedding => not @mended.has(:voyage)
      :voyage => not @mended.has(:wedding)
      else => true
    }

    is_ready = @known.has((rift.hearer, rift.news)) and @are_near(rift.hearer, rift.other)
    if is_willing and is_ready and not @mended.has(rift) {
      @mended.push(rift)
      @friends.push((rift.hearer, rift.other))
    }
  }
}

fn expect_to_match_model(cues: [Cue]) {
  var evening = Evening(), model = Model {}
  for verse, cue in cues {
    evening.sing(cue)
    model.move(cue, [3, -3, 3, -3, 3][verse])
    model.talk()
    expect evening.mendings.map(it => it.rift) == model.mended
    for singer in Singer.all {
      spot = evening.formation().spot(singer)
      expect spot.column == model.column(singer) and spot.pitch == model.pitches[singer]
      expect News.all.all(news => evening.knows(singer, news) == model.known.has((singer, news)))
    }
  }
}

test "any evening agrees with the plain model" (cues: [Cue; 5]) { expect_to_match_model(cues) }

// Cues that are drawn at random seldom get far into a story.
test "so does an evening that strays from a pencil note" (
  rift: Rift,
  verse: u8,
  job: Job,
  singer: Singer,
) {
  var cues = pencil.cues_for(rift)
  cues.grow_by(verse_count - cues.size, Cue {})
  at = Int(verse) % verse_count
  cues[at] = cues[at].toggled(job, singer)
  expect_to_match_model(cues)
}
