import ./cast { Singer }
import ./evening { perform }
import ./model { jobs_in, played }
import ./rehearsals { eventful, good_start }

test "the good start can end on three chords with seven mended" {
  evening = perform(good_start)
  expect ending_on(:a_minor, evening) == Ending { cue: Cue { let_go: :barnaby }, mended: 7 }
  expect ending_on(:c_major, evening)
    == Ending { cue: Cue { solo: :pip, let_go: :barnaby }, mended: 7 }
  expect ending_on(:f_major, evening)
    == Ending { cue: Cue { solo: :cedric, fruitcake: :pip, let_go: :barnaby }, mended: 7 }
  expect ending_on(:d_minor, evening) is some(it) and jobs_in([it.cue]) == 3 and it.mended == 6
}

test "an idle evening can still mend one on E minor, but can't reach G major" {
  evening = perform([Cue {}; 4])
  ending = ending_on(:e_minor, evening)
  expect [Singer.barnaby, :noor, :felix].any(
    it => ending == Ending { cue: Cue { let_go: it }, mended: 1 }
  )
  expect ending_on(:g_major, evening) is none
}

test "each ending mends what it says in the plain model, and no other on its chord is better" {
  sung = each(eventful)[..4]
  evening = perform(sung)
  for wanted in Chord.all {
    cues = all_cues().filter(cue => chord_of(evening.preview(cue)) == wanted)
    best = cues.map(cue => (Int(played(sung + [cue]).mended.size), -jobs_in([cue]))).max()
    ending = ending_on(wanted, evening) else {
      expect cues == []
      continue
    }

    expect cues.has(ending.cue) and played(sung + [ending.cue]).mended.size == ending.mended
    expect best == some((ending.mended, -jobs_in([ending.cue])))
  }
}
