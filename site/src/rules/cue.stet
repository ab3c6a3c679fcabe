// What the conductor decides before a verse.
import json { Json }
import ./cast { Singer }

pub type Job = solo | fruitcake | let_go

// Any job may be left empty, and nobody has two.
pub data Cue { solo: Singer? = none, fruitcake: Singer? = none, let_go: Singer? = none }
  where (solo is none or (solo != fruitcake and solo != let_go))
    and (fruitcake is none or fruitcake != let_go)

Cue is Json

pub fn Cue.holder(self, job: Job) -> Singer? {
  match job {
    :solo => @solo
    :fruitcake => @fruitcake
    :let_go => @let_go
  }
}

pub fn Cue.job_of(self, singer: Singer) -> Job? {
  Job.all.first_where(job => @holder(job) == singer)
}

pub fn Cue.job_count(self) -> Int {
  claim result == [@solo, @fruitcake, @let_go].count(it => it is not none)
  claim 0 <= result <= 3

  Job.all.count(job => @holder(job) is not none)
}

// Gives the singer this job in place of any other, or takes it back if they have it already.
pub fn Cue.toggled(self, job: Job, singer: Singer) -> Cue {
  Cue {
    solo: @holder_after(:solo, job, singer),
    fruitcake: @holder_after(:fruitcake, job, singer),
    let_go: @holder_after(:let_go, job, singer),
  }
}

fn Cue.holder_after(self, job: Job, toggled: Job, singer: Singer) -> Singer? {
  if @holder(job) == singer { return none }
  if job == toggled { singer } else { @holder(job) }
}

// Whom a job can go to, which may be nobody.
pub const holders: List<Singer?> = [none] + Singer.all.map(singer => some(singer))

// All that the conductor could choose, beginning with the cues that have the fewest jobs.
pub fn all_cues() -> List<Cue> {
  claim every cue: Cue { result.has(cue) }

  holders.flat_map(cues_letting_go).sorted_by(cue => cue.job_count())
}

pub fn cues_letting_go(let_go: Singer?) -> List<Cue> {
  claim every cue: Cue {
    if cue.let_go == let_go { result.has(cue) }
  }

  holders.flat_map(solo => cues_with(solo, let_go))
}

fn cues_with(solo: Singer?, let_go: Singer?) -> List<Cue> {
  claim every cue: Cue {
    if cue.solo == solo and cue.let_go == let_go { result.has(cue) }
  }

  if solo is not none and solo == let_go { return [] }
  var cues = List<Cue>()
  for at, fruitcake in holders {
    invariant every cue: Cue {
      if cue.solo == solo and cue.let_go == let_go and holders[..at].has(cue.fruitcake) {
        cues.has(cue)
      }
    }

    if fruitcake is none or (fruitcake != solo and fruitcake != let_go) {
      cues.push(Cue { solo, fruitcake, let_go })
    }
  }

  cues
}
