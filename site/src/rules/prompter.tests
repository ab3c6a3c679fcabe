import ./evening { perform }
import ./model { Model, jobs_in, played }
import ./rehearsals { eventful, good_start }

fn asked(rift: Rift, sung: [Cue]) -> Advice { advise(rift, perform(sung)) }

test "a way of two verses is one verse long once its first has been sung" {
  (first, second) = (Cue { let_go: :cedric }, Cue { let_go: :dot })
  expect asked(:fruitcake, []) == :way(Way { first, second, cost: [] })
  expect asked(:fruitcake, [first]) == :way(Way { first: second, second: none, cost: [] })
}

test "the cost is reckoned at the end of the way" {
  first = Cue { let_go: :pip }
  expect asked(:letter, good_start[..3]) == :way(Way { first, second: none, cost: [] })
  expect asked(:wedding, good_start[..3])
    == :way(Way { first, second: Cue {}, cost: [:fruitcake, :punch, :rota] })

  // Both ways lose The Puffin Boat too.
  expect asked(:voyage, good_start[..3]) == :no_way
}

test "a way may mend a forerunner first" {
  expect asked(:voyage, [Cue { let_go: :barnaby }, Cue {}]) == :way(Way {
    first: Cue { solo: :kofi, fruitcake: :otto, let_go: :noor },
    second: Cue { let_go: :kofi },
    cost: [:knot, :letter, :rota, :wedding],
  })
}

test "a way comes and goes with the draught" {
  expect asked(:fruitcake, [Cue {}]) == :not_soon
  expect asked(:fruitcake, [Cue {}; 2]) == :way(Way {
    first: Cue { let_go: :cedric },
    second: Cue { let_go: :dot },
    cost: [:knot, :punch, :letter, :rota, :wedding, :voyage],
  })

  expect asked(:fruitcake, [Cue {}; 3]) == :no_way
  expect asked(:fruitcake, [Cue {}; 4]) == :no_way
}

test "a rift that's lost already is no part of the cost" {
  // Winifred has heard the gossip, which loses the knot, the letter and the wedding.
  expect asked(:marrow, [Cue {}, Cue { let_go: :winifred }]) is :way(way)
    and way.cost == [:punch, :voyage]
}

test "a rift that has no way is no part of the cost" {
  :way(way) = asked(:duet, [Cue {}; 4]) else panic("there's no way")
  expect [Singer.barnaby, :noor, :felix].any(it => way.first == Cue { let_go: it })
  expect way.second is none and way.cost == []
}

fn mended_after(plain: Model, cues: [Cue]) -> List<Rift> {
  var later = copy plain
  for cue in cues { later.sing(cue) }
  later.mended
}

// All three million pairs would take too long, so this has the pairs of up to two jobs.
fn short_ways(verses_left: Int) -> List<List<Cue>> {
  var ways: List<List<Cue>> = all_cues().map(cue => [cue])
  if verses_left == 1 { return ways }
  light = all_cues().filter(cue => jobs_in([cue]) <= 2)
  for first in light {
    for second in light {
      if jobs_in([first, second]) <= 2 { ways.push([first, second]) }
    }
  }

  ways
}

test "in the plain model, each way works at its cost, and no short way is better" {
  set_time_limit(120s)
  sung = each(eventful)[..each(0..5)]
  now = played(sung)
  outcomes = short_ways(5 - sung.size).map(cues => (cues, mended_after(now, cues)))
  unmended = Rift.all.filter(it => not now.mended.has(it))
  hopeless = unmended.filter(it => asked(it, sung) == :no_way)
  for rift in unmended {
    rivals = outcomes.filter(it => it.1.has(rift)).map(it => it.0)
    :way(way) = asked(rift, sung) else {
      expect rivals == []
      continue
    }

    cues: List<Cue> = if way.second is some(second) { [way.first, second] } else { [way.first] }
    later = played(sung + cues)
    expect later.mended.has(rift)
    newly_lost = Rift.all.filter(it => later.is_lost(it) and not now.is_lost(it))
    expect way.cost == newly_lost.filter(it => not hopeless.has(it))
    expect rivals.all(it => (cues.size, jobs_in(cues)) <= (it.size, jobs_in(it)))
  }
}
