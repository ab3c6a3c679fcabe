test "a job goes to one singer, and a singer keeps only their latest job" {
  cue = Cue { solo: :iris, fruitcake: :gus }
  expect cue.toggled(:let_go, :pip) == Cue { solo: :iris, fruitcake: :gus, let_go: :pip }
  expect cue.toggled(:solo, :pip) == Cue { solo: :pip, fruitcake: :gus }
  expect cue.toggled(:solo, :gus) == Cue { solo: :gus }
  expect cue.job_of(:gus) == Job.fruitcake and cue.job_of(:pip) is none
}

test "giving a singer the job that they have takes it back" {
  expect Cue { solo: :iris, let_go: :dot }.toggled(:solo, :iris) == Cue { let_go: :dot }
}

test "every cue is listed once, by its number of jobs" {
  cues = all_cues()
  expect cues.map(it => it.job_count())
    == [0] + List.filled(3 * 12, 1) + List.filled(3 * 12 * 11, 2) + List.filled(12 * 11 * 10, 3)
  expect Set.of(cues).size == cues.size
}
