// What stands between a rift and its mending.
import ./cast { Singer }
import ./evening { Evening }
import ./news { News }
import ./rifts { Rift }

pub type Standing =
  | mended
  | waiting(on: Rift)
  | unheard(by: List<Singer>)
  | apart
  | spoiled(by: Singer)
  | forestalled(by: Rift)
  | stranded(behind: Rift)

// Whether it's too late for this evening, whatever the conductor does.
pub fn Standing.is_lost(self) -> Bool { self is :spoiled(_) | :forestalled(_) | :stranded(_) }

// The news that's going round, and could still mend something.
pub fn useful_news(evening: Evening) -> List<News> {
  Rift.all.filter(rift => standing_of(rift, evening) is :unheard(_) | :apart).map(rift => rift.news)
}

pub fn standing_of(rift: Rift, evening: Evening) -> Standing {
  if evening.is_mended(rift) { return :mended }
  if rift.rival() is some(rival) and evening.is_mended(rival) { return :forestalled(rival) }
  if rift.follows is some(first) and not evening.is_mended(first) {
    return if standing_of(first, evening).is_lost() { :stranded(first) } else { :waiting(first) }
  }

  if rift.is_informed(evening.whispers) { return :apart }
  if rift.need == :first_hand and evening.whisper_to(rift.hearer, rift.news) is some(whisper) {
    return :spoiled(whisper.teller)
  }

  hearers: List<Singer> = if rift.need == :both { [rift.hearer, rift.other] } else { [rift.hearer] }
  :unheard(hearers.filter(singer => not evening.knows(singer, rift.news)))
}
