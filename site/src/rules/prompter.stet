// The prompter, who works out a way to mend a rift from where the evening stands.
import ./cast { Singer }
import ./cue { Cue, Job, all_cues, cues_letting_go, holders }
import ./evening { Evening, a_rift_is_mended_only_after_its_forerunner, draught_in }
import ./formation { Formation, levelling_keeps_everyone_in_earshot }
import ./rifts { Rift }
import ./standing { a_lost_rift_is_never_mended, standing_of }

part proofs/prompter

// The prompter looks at this verse and the next. To look further, `Way` and `shortest_way` would
// need a third cue.
const verses_looked_at = 2

const jobs_in_one_verse = Job.all.size
const jobs_in_two_verses = 2 * jobs_in_one_verse

// The cues for this verse and perhaps the next, and the rifts that singing them would lose.
pub data Way { first: Cue, second: Cue?, cost: List<Rift> }

// With `not_soon`, there are verses left that the prompter hasn't looked at.
pub type Advice = way(Way) | not_soon | no_way

pub fn advise(rift: Rift, evening: Evening) -> Advice {
  require not evening.is_over() and not evening.is_mended(rift)

  // A way, sung as it's given, mends the rift at just the cost that it names.
  claim if result is :way(way) { does_as_it_says(way, rift, evening) }

  // If any jobs mend it in this verse, so does the way, and with no more of them.
  claim every cue: Cue {
    if mends(rift, evening, cue) {
      result is :way(way) and way.second is none and way.first.job_count() <= cue.job_count()
    }
  }

  // If any mend it in two verses, there's a way that's shorter, or else has no more jobs.
  claim every first: Cue {
    every second: Cue {
      if mends_in_two(rift, evening, first, second) {
        result is :way(way)
          and if way.second is some(last) {
            way.first.job_count() + last.job_count() <= first.job_count() + second.job_count()
          }
      }
    }
  }

  // It only says that there's no way once it has looked as far as the fifth verse.
  claim if result is not :way(_) { (result == :no_way) == (evening.verses_sung() >= 3) }

  // So "There's no way from here" is said of just the rifts that a cost leaves out.
  claim (result == :no_way) == is_past_saving(rift, evening)

  (first, second) = shortest_way(rift, evening) else {
    return if sees_to_the_end(evening) { :no_way } else { :not_soon }
  }

  next = evening.after(first)
  later = if second is some(cue) { next.after(cue) } else { next }
  :way(Way { first, second, cost: cost_between(evening, later) })
}

// `after` never panics, so `returns` only leaves out running out of memory.
spec fn mends(rift: Rift, evening: Evening, cue: Cue) -> Bool {
  not evening.is_over() and evening.after(cue) returns _ and evening.after(cue).is_mended(rift)
}

spec fn mends_in_two(rift: Rift, evening: Evening, first: Cue, second: Cue) -> Bool {
  not evening.is_over()
    and evening.after(first) returns _
    and mends(rift, evening.after(first), second)
}

spec fn does_as_it_says(way: Way, rift: Rift, now: Evening) -> Bool {
  if way.second is some(second) {
    mends_in_two(rift, now, way.first, second)
      and is_cost(way.cost, now, now.after(way.first).after(second))
  } else {
    mends(rift, now, way.first) and is_cost(way.cost, now, now.after(way.first))
  }
}

spec fn is_cost(cost: [Rift], now: Evening, later: Evening) -> Bool {
  every it: Rift {
    cost.has(it)
      == (not standing_of(it, now).is_lost()
        and standing_of(it, later).is_lost()
        and not is_past_saving(it, now))
  }
}

// Two verses at most are left, and no jobs in them would mend the rift.
spec fn is_past_saving(rift: Rift, evening: Evening) -> Bool {
  evening.verses_sung() >= 3
    and (every cue: Cue { not mends(rift, evening, cue) })
    and every first: Cue {
      every second: Cue { not mends_in_two(rift, evening, first, second) }
    }
}

fn sees_to_the_end(evening: Evening) -> Bool { evening.verses_left() <= verses_looked_at }

// The rifts that are newly lost, apart from those that the prompter can see had no way anyhow.
fn cost_between(now: Evening, later: Evening) -> List<Rift> {
  proved require not now.is_over() and later.carries_on_from(now)
  claim is_cost(result, now, later)

  Rift.all.filter(rift => {
    if standing_of(rift, now).is_lost() or not standing_of(rift, later).is_lost() { return false }

    // The search comes last, since it can take as long as the one for the way itself.
    not sees_to_the_end(now) or shortest_way(rift, now) is not none
  })
}

// The cue for this verse, and one for the next if the rift can't be mended sooner.
fn shortest_way(rift: Rift, evening: Evening) -> (Cue, Cue?)? {
  proved require not evening.is_over() and not evening.is_mended(rift)
  claim (result is none and sees_to_the_end(evening)) == is_past_saving(rift, evening)

  if mending_cue(rift, evening, jobs_in_one_verse) is some(only) { return (only, none) }
  if evening.verses_left() < verses_looked_at { return none }
  (first, second) = try mending_pair(rift, evening)
  (first, some(second))
}

// The two cues with the fewest jobs between them, of those that mend the rift in the second verse.
fn mending_pair(rift: Rift, evening: Evening) -> (Cue, Cue)? {
  proved require evening.verses_left() >= verses_looked_at
  proved require every cue: Cue { not mends(rift, evening, cue) }
  claim if result is some((first, second)) { mends_in_two(rift, evening, first, second) }
  claim every first: Cue {
    every second: Cue {
      if mends_in_two(rift, evening, first, second) {
        result is some((a, b))
          and a.job_count() + b.job_count() <= first.job_count() + second.job_count()
      }
    }
  }

  var best: (Cue, Cue)? = none, most_jobs = jobs_in_two_verses
  cues = all_cues()
  for at, first in cues {
    invariant most_jobs
      == if best is some((a, b)) { a.job_count() + b.job_count() - 1 } else { jobs_in_two_verses }
    invariant every tried in cues[..at] {
      every next: Cue {
        if mends_in_two(rift, evening, tried, next) {
          tried.job_count() + next.job_count() > most_jobs
        }
      }
    }

    if first.job_count() > most_jobs { continue }
    second = mending_cue(rift, evening.after(first), most_jobs - first.job_count()) else continue
    best = (first, second)
    most_jobs = first.job_count() + second.job_count() - 1
  }

  best
}

// The cue with the fewest jobs, of those that mend the rift in this verse within the limit. Two
// verses have three million pairs of cues, so only a cue that looks as if it will work is sung.
fn mending_cue(rift: Rift, evening: Evening, job_limit: Int) -> Cue? {
  proved require not evening.is_over() and not evening.is_mended(rift)
  claim if result is some(it) { mends(rift, evening, it) and it.job_count() <= job_limit }
  claim every cue: Cue {
    if mends(rift, evening, cue) and cue.job_count() <= job_limit {
      result is some(it) and it.job_count() <= cue.job_count()
    }
  }

  knowers = Singer.all.filter(it => evening.knows(it, rift.news))
  prove every cue: Cue {
    if mends(rift, evening, cue) { looks_promising(rift, knowers, evening, cue) }
  } by {
    no_mending_cue_is_passed_over(rift, knowers, evening, cue)
  }

  if standing_of(rift, evening) is not (:unheard(_) | :apart) { return none }
  var best: Cue? = none, most_jobs = job_limit
  for done, let_go in holders {
    invariant most_jobs == if best is some(it) { it.job_count() - 1 } else { job_limit }
    invariant every it: Cue {
      if holders[..done].has(it.let_go) and mends(rift, evening, it) { it.job_count() > most_jobs }
    }

    // The other two jobs only change heights, and can do no better than to bring everyone level.
    if not is_in_reach(rift, knowers, evening.preview(Cue { let_go }).levelled()) { continue }
    cues = cues_letting_go(let_go)
    spec earlier_limit = most_jobs
    for at, cue in cues {
      invariant most_jobs <= earlier_limit
      invariant most_jobs == if best is some(it) { it.job_count() - 1 } else { job_limit }
      invariant every it in cues[..at] {
        if mends(rift, evening, it) { it.job_count() > most_jobs }
      }

      if cue.job_count() <= most_jobs
          and is_in_reach(rift, knowers, evening.preview(cue))
          and evening.after(cue).is_mended(rift) {
        best = cue
        most_jobs = cue.job_count() - 1
      }
    }
  }

  best
}

// Whether the pair are in earshot, and whoever needs the news has it or is next to one who does.
fn is_in_reach(rift: Rift, knowers: [Singer], formation: Formation) -> Bool {
  formation.can_talk(rift.hearer, rift.other)
    and could_know(rift.hearer, knowers, formation)
    and (rift.need != :both or could_know(rift.other, knowers, formation))
}

fn could_know(singer: Singer, knowers: [Singer], formation: Formation) -> Bool {
  knowers.any(it => it == singer or formation.can_talk(it, singer))
}
