// What stands between a rift and its mending.
import ./cast { Singer }
import ./evening { Evening, a_rift_is_mended_only_after_its_forerunner }
import ./news { News }
import ./rifts { Rift }

pub type Standing =
  | mended
  | waiting(on: Rift)
  | unheard(by: List<Singer>)
  | apart
  | spoiled(by: Singer)
  | forestalled(by: Rift)
  | stranded(behind: Rift)

// Whether it's too late for this evening, whatever the conductor does.
pub fn Standing.is_lost(self) -> Bool { self is :spoiled(_) | :forestalled(_) | :stranded(_) }

// The news that's going round, and could still mend something.
pub fn useful_news(evening: Evening) -> List<News> {
  Rift.all.filter(rift => standing_of(rift, evening) is :unheard(_) | :apart).map(rift => rift.news)
}

pub fn standing_of(rift: Rift, evening: Evening) -> Standing {
  decreases Int(rift)
  claim terminates
  claim never panics except ["deep recursion"]
  claim (result == :mended) == evening.is_mended(rift)
  claim result.is_lost() == is_hopeless(rift, evening)

  if evening.is_mended(rift) { return :mended }
  if rift.rival() is some(rival) and evening.is_mended(rival) { return :forestalled(rival) }
  if rift.follows is some(first) and not evening.is_mended(first) {
    return if standing_of(first, evening).is_lost() { :stranded(first) } else { :waiting(first) }
  }

  if rift.is_informed(evening.whispers) { return :apart }
  if rift.need == :first_hand and evening.whisper_to(rift.hearer, rift.news) is some(whisper) {
    return :spoiled(whisper.teller)
  }

  hearers: List<Singer> = if rift.need == :both { [rift.hearer, rift.other] } else { [rift.hearer] }
  :unheard(hearers.filter(singer => not evening.knows(singer, rift.news)))
}

// Noor has accepted the other suitor, or the forerunner is past hope, or gossip got there first.
spec fn is_hopeless(rift: Rift, evening: Evening) -> Bool {
  decreases Int(rift)

  (rift.rival() is some(rival) and evening.is_mended(rival))
    or (rift.follows is some(first) and is_hopeless(first, evening))
    or (rift.need == :first_hand and any it in evening.whispers {
      it.news == rift.news and it.listener == rift.hearer and it.teller != rift.news.source
    })
}

// "Too late" and "Not tonight" are final, however the evening goes on.
pub proof fn a_lost_rift_is_never_mended(rift: Rift, now: Evening, later: Evening) {
  require standing_of(rift, now).is_lost() and later.carries_on_from(now)

  claim not later.is_mended(rift)
  claim standing_of(rift, later).is_lost()

  stays_hopeless(rift, now, later)
}

proof fn stays_hopeless(rift: Rift, now: Evening, later: Evening) {
  require later.carries_on_from(now)
  decreases Int(rift)

  claim if is_hopeless(rift, now) { is_hopeless(rift, later) }

  if rift.follows is some(first) { stays_hopeless(first, now, later) }
}

proof fn hopeless_is_unmended(rift: Rift, evening: Evening) {
  decreases Int(rift)

  about is_hopeless

  claim if is_hopeless(rift, evening) { not evening.is_mended(rift) }

  a_rift_is_mended_only_after_its_forerunner(evening)
  if rift.follows is some(first) { hopeless_is_unmended(first, evening) }
}
