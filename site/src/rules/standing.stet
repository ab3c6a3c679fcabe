// What stands between a rift and its mending.
import ./cast { Singer }
import ./evening {
  Evening, a_rift_is_mended_only_after_its_forerunner, verse_count, was_mended_before,
}
import ./news { News }
import ./rifts { Rift }

pub type Standing =
  | mended
  | waiting(on: Rift)
  | unheard(by: List<Singer>)
  | apart
  | spoiled(by: Singer)
  | forestalled(by: Rift)
  | stranded(behind: Rift)
  | out_of_verses

// Whether it's too late for this evening, whatever the conductor does.
pub fn Standing.is_lost(self) -> Bool {
  self is :spoiled(_) | :forestalled(_) | :stranded(_) | :out_of_verses
}

// Whether the conductor's choices may still matter to the rift.
pub fn Standing.is_in_play(self) -> Bool { self != :mended and not @is_lost() }

// The news that's going round, and could still mend something.
pub fn useful_news(evening: Evening) -> List<News> {
  Rift.all.filter(rift => standing_of(rift, evening) is :unheard(_) | :apart).map(rift => rift.news)
}

pub fn standing_of(rift: Rift, evening: Evening) -> Standing {
  decreases Int(rift)
  claim terminates
  claim never panics except ["deep recursion"]
  claim (result == :mended) == evening.is_mended(rift)
  claim result.is_lost() == is_hopeless(rift, evening)
  claim is_true_of(result, rift, evening)

  if evening.is_mended(rift) { return :mended }
  if rift.rival() is some(rival) and evening.is_mended(rival) { return :forestalled(rival) }
  if rift.need == :first_hand and evening.whisper_to(rift.hearer, rift.news) is some(whisper) {
    if whisper.teller != rift.news.source { return :spoiled(whisper.teller) }
  }

  if rift.follows is some(first) and standing_of(first, evening).is_lost() {
    return :stranded(first)
  }

  if evening.verses_sung() + verses_needed(rift, evening) > verse_count { return :out_of_verses }
  if rift.follows is some(first) and not evening.is_mended(first) { return :waiting(first) }
  if rift.is_informed(evening.whispers) { return :apart }
  hearers: List<Singer> = if rift.need == :both { [rift.hearer, rift.other] } else { [rift.hearer] }
  :unheard(hearers.filter(singer => not evening.knows(singer, rift.news)))
}

// A rift takes at least one verse, and so does each of its forerunners that's still to be mended.
fn verses_needed(rift: Rift, evening: Evening) -> Int {
  decreases Int(rift)
  claim terminates
  claim never panics except ["deep recursion"]
  claim 1 <= result <= Int(rift) + 1
  claim every deadline: Int {
    if not evening.is_mended(rift) {
      misses_deadline(rift, evening, deadline) == (evening.verses_sung() + result > deadline)
    }
  }

  first = rift.follows else return 1
  if evening.is_mended(first) { 1 } else { 1 + verses_needed(first, evening) }
}

// What a reader of the programme takes each standing to mean.
spec fn is_true_of(standing: Standing, rift: Rift, evening: Evening) -> Bool {
  match standing {
    :mended => evening.is_mended(rift)
    :waiting(first) => rift.follows == first and not evening.is_mended(first)
    :stranded(first) => rift.follows == first and is_hopeless(first, evening)
    :unheard(singers) => not singers.is_empty()
      and evening.topics().has(rift.news)
      and every it: Singer { singers.has(it) == is_still_to_hear(it, rift, evening) }
    :apart => not evening.formation().can_talk(rift.hearer, rift.other)
      and every it: Singer { not is_still_to_hear(it, rift, evening) }
    :spoiled(teller) => rift.need == :first_hand
      and teller != rift.news.source
      and any it in evening.whispers {
        it.news == rift.news and it.listener == rift.hearer and it.teller == teller
      }
    :forestalled(rival) =>
      rival != rift and rival.hearer == rift.hearer and evening.is_mended(rival)
    :out_of_verses => misses_deadline(rift, evening, verse_count)
  }
}

spec fn is_still_to_hear(singer: Singer, rift: Rift, evening: Evening) -> Bool {
  (singer == rift.hearer or (singer == rift.other and rift.need == :both))
    and not evening.knows(singer, rift.news)
}

// "The news has arrived. Now bring the two of them together" is advice that always works.
pub proof fn a_pair_who_are_apart_need_only_meet(rift: Rift, now: Evening, later: Evening) {
  require standing_of(rift, now) == :apart and later.carries_on_from(now)
  require later.formation().can_talk(rift.hearer, rift.other)

  claim later.is_mended(rift)

  // A suitor is never left apart, so no rival can slip in before the meeting.
  a_proposal_is_answered_at_once(rift, now)
}

proof fn a_proposal_is_answered_at_once(rift: Rift, evening: Evening) {
  claim if rift.rival() is some(rival) and rift.is_informed(evening.whispers) {
    evening.is_mended(rift) or evening.is_mended(rival)
  }
}

// Noor has accepted the other suitor, or the forerunner is past hope, or the carol will end too
// soon, or gossip got there first.
spec fn is_hopeless(rift: Rift, evening: Evening) -> Bool {
  decreases Int(rift)

  (rift.rival() is some(rival) and evening.is_mended(rival))
    or (rift.follows is some(first) and is_hopeless(first, evening))
    or misses_deadline(rift, evening, verse_count)
    or (rift.need == :first_hand and any it in evening.whispers {
      it.news == rift.news and it.listener == rift.hearer and it.teller != rift.news.source
    })
}

// Whether the rift can't be mended within the first `deadline` verses. Either they've been sung
// without it, or its forerunner can't be mended a verse sooner.
spec fn misses_deadline(rift: Rift, evening: Evening, deadline: Int) -> Bool {
  decreases Int(rift)

  not was_mended_before(evening.mendings, deadline, rift)
    and (evening.verses_sung() >= deadline
      or (rift.follows is some(first) and misses_deadline(first, evening, deadline - 1)))
}

// "Too late" and "Not tonight" are final, however the evening goes on.
pub proof fn a_lost_rift_is_never_mended(rift: Rift, now: Evening, later: Evening) {
  require standing_of(rift, now).is_lost() and later.carries_on_from(now)

  claim not later.is_mended(rift)
  claim standing_of(rift, later).is_lost()

  stays_hopeless(rift, now, later)
}

proof fn stays_hopeless(rift: Rift, now: Evening, later: Evening) {
  require later.carries_on_from(now)
  decreases Int(rift)

  claim if is_hopeless(rift, now) { is_hopeless(rift, later) }

  deadline_stays_missed(rift, now, later, verse_count)
  if rift.follows is some(first) { stays_hopeless(first, now, later) }
}

proof fn deadline_stays_missed(rift: Rift, now: Evening, later: Evening, deadline: Int) {
  require later.carries_on_from(now)
  decreases Int(rift)

  claim if misses_deadline(rift, now, deadline) { misses_deadline(rift, later, deadline) }

  if rift.follows is some(first) { deadline_stays_missed(first, now, later, deadline - 1) }
}

proof fn hopeless_is_unmended(rift: Rift, evening: Evening) {
  decreases Int(rift)

  about is_hopeless

  claim if is_hopeless(rift, evening) { not evening.is_mended(rift) }

  // A rift can't get ahead of its forerunner, so it's lost when that one is.
  a_rift_is_mended_only_after_its_forerunner(evening)
  if rift.follows is some(first) { hopeless_is_unmended(first, evening) }
}
