// What the conductor decides before a verse.
import json { Json }
import ./cast { Singer }

pub type Job = solo | fruitcake | let_go

// Any job may be left empty, and nobody has two.
pub data Cue { solo: Singer? = none, fruitcake: Singer? = none, let_go: Singer? = none }
  where (solo is none or (solo != fruitcake and solo != let_go))
    and (fruitcake is none or fruitcake != let_go)

Cue is Json

pub fn Cue.holder(self, job: Job) -> Singer? {
  match job {
    :solo => @solo
    :fruitcake => @fruitcake
    :let_go => @let_go
  }
}

pub fn Cue.job_of(self, singer: Singer) -> Job? {
  Job.all.first_where(job => @holder(job) == singer)
}

pub fn Cue.job_count(self) -> Int { Job.all.count(job => @holder(job) is not none) }

// Gives the singer this job in place of any other, or takes it back if they have it already.
pub fn Cue.toggled(self, job: Job, singer: Singer) -> Cue {
  Cue {
    solo: @holder_after(:solo, job, singer),
    fruitcake: @holder_after(:fruitcake, job, singer),
    let_go: @holder_after(:let_go, job, singer),
  }
}

fn Cue.holder_after(self, job: Job, toggled: Job, singer: Singer) -> Singer? {
  if @holder(job) == singer { return none }
  if job == toggled { singer } else { @holder(job) }
}

// Whom a job can go to, which may be nobody.
pub const holders: List<Singer?> = [none] + Singer.all.map(singer => some(singer))

// All that the conductor could choose, beginning with the cues that have the fewest jobs.
pub fn all_cues() -> List<Cue> {
  holders.flat_map(cues_letting_go).sorted_by(cue => cue.job_count())
}

pub fn cues_letting_go(let_go: Singer?) -> List<Cue> {
  free = holders.filter(it => it is none or it != let_go)
  free.flat_map(solo => free.filter_map(fruitcake => {
    if solo is none or solo != fruitcake { some(Cue { solo, fruitcake, let_go }) } else { none }
  }))
}
