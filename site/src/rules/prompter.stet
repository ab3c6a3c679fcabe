// The prompter, who works out a way from where the evening stands.
import ./cast { Singer }
import ./chord { Chord, chord_of }
import ./cue { Cue, all_cues, cues_letting_go, holders }
import ./evening { Evening, verse_count }
import ./formation { Formation }
import ./rifts { Rift }
import ./standing { standing_of }

// The cues for this verse and perhaps the next, and the rifts that singing them would lose.
pub data Way { first: Cue, second: Cue?, cost: List<Rift> }

// With `not_soon`, there are verses left that the prompter hasn't looked at.
pub type Advice = way(Way) | not_soon | no_way

// A cue for the last verse, and how many rifts the whole evening will then have mended.
pub data Ending { cue: Cue, mended: Int }

pub fn advise(rift: Rift, evening: Evening) -> Advice {
  require not evening.is_over() and not evening.is_mended(rift)

  if mending_cue(rift, evening, 3) is some(first) {
    return :way(Way { first, second: none, cost: lost_between(evening, evening.after(first)) })
  }

  verses_left = verse_count - evening.verses_sung()
  if verses_left >= 2 and mending_pair(rift, evening) is some((first, second)) {
    cost = lost_between(evening, evening.after(first).after(second))
    return :way(Way { first, second, cost })
  }

  if verses_left > 2 { :not_soon } else { :no_way }
}

pub fn ending_on(chord: Chord, evening: Evening) -> Ending? {
  require evening.verses_sung() == verse_count - 1

  var best: Ending? = none
  for cue in all_cues() {
    if chord_of(evening.preview(cue)) != chord { continue }
    ending = Ending { cue, mended: evening.after(cue).mendings.size }
    if best is some(rival) and not ending.beats(rival) { continue }
    best = ending
  }

  best
}

fn Ending.beats(self, rival: Ending) -> Bool {
  @mended > rival.mended or (@mended == rival.mended and @cue.job_count() < rival.cue.job_count())
}

fn lost_between(now: Evening, later: Evening) -> List<Rift> {
  Rift.all.filter(it => standing_of(it, later).is_lost() and not standing_of(it, now).is_lost())
}

// The two cues with the fewest jobs between them, of those that mend the rift in the second verse.
fn mending_pair(rift: Rift, evening: Evening) -> (Cue, Cue)? {
  var best: (Cue, Cue)? = none, most_jobs = 6
  for first in all_cues() {
    if first.job_count() > most_jobs { continue }
    second = mending_cue(rift, evening.after(first), most_jobs - first.job_count()) else continue
    best = (first, second)
    most_jobs = first.job_count() + second.job_count() - 1
  }

  best
}

// The cue with the fewest jobs, of those that mend the rift in this verse within the limit. Two
// verses have three million pairs of cues, so only a cue that looks as if it will work is sung.
fn mending_cue(rift: Rift, evening: Evening, job_limit: Int) -> Cue? {
  if standing_of(rift, evening) is not (:unheard(_) | :apart) { return none }
  knowers = Singer.all.filter(it => evening.knows(it, rift.news))
  var best: Cue? = none, most_jobs = job_limit
  for let_go in holders {
    // The other two jobs only change heights, and can do no better than to bring everyone level.
    if not is_in_reach(rift, knowers, evening.preview(Cue { let_go }).levelled()) { continue }
    for cue in cues_letting_go(let_go) {
      if cue.job_count() <= most_jobs
          and is_in_reach(rift, knowers, evening.preview(cue))
          and evening.after(cue).is_mended(rift) {
        best = cue
        most_jobs = cue.job_count() - 1
      }
    }
  }

  best
}

// Whether the pair are in earshot, and whoever needs the news has it or is next to one who does.
fn is_in_reach(rift: Rift, knowers: [Singer], formation: Formation) -> Bool {
  formation.can_talk(rift.hearer, rift.other)
    and could_know(rift.hearer, knowers, formation)
    and (rift.need != :both or could_know(rift.other, knowers, formation))
}

fn could_know(singer: Singer, knowers: [Singer], formation: Formation) -> Bool {
  knowers.any(it => it == singer or formation.can_talk(it, singer))
}
