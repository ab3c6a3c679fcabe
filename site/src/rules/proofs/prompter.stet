// Why the prompter's shortcuts never pass over a way.
part of prompter

spec fn looks_promising(rift: Rift, knowers: [Singer], evening: Evening, cue: Cue) -> Bool {
  standing_of(rift, evening) is :unheard(_) | :apart
    and is_in_reach(rift, knowers, evening.preview(Cue { let_go: cue.let_go }).levelled())
    and is_in_reach(rift, knowers, evening.preview(cue))
}

proof fn no_mending_cue_is_passed_over(rift: Rift, knowers: [Singer], now: Evening, cue: Cue) {
  require not now.is_mended(rift) and mends(rift, now, cue)
  require every it: Singer {
    if now.knows(it, rift.news) { knowers.has(it) }
  }

  claim looks_promising(rift, knowers, now, cue)

  was_neither_lost_nor_waiting(rift, now, now.after(cue))
  was_in_reach(rift, knowers, now, now.after(cue))
  levelling_keeps_everyone_in_earshot(
    now.formation(),
    cue,
    now.ties(),
    draught_in(now.verses_sung()),
  )
  stays_in_reach(
    rift,
    knowers,
    now.preview(cue),
    now.preview(Cue { let_go: cue.let_go }).levelled(),
  )
}

proof fn was_neither_lost_nor_waiting(rift: Rift, now: Evening, next: Evening) {
  require next.carries_on_from(now) and next.verses_sung() == now.verses_sung() + 1
  require not now.is_mended(rift) and next.is_mended(rift)

  claim standing_of(rift, now) is :unheard(_) | :apart

  if standing_of(rift, now).is_lost() { a_lost_rift_is_never_mended(rift, now, next) }
  a_rift_is_mended_only_after_its_forerunner(next)
}

proof fn was_in_reach(rift: Rift, knowers: [Singer], now: Evening, next: Evening) {
  require next.carries_on_from(now) and next.verses_sung() == now.verses_sung() + 1
  require every it in next.whispers { now.whispers.has(it) or it.verse == now.verses_sung() }
  require not now.is_mended(rift) and next.is_mended(rift)
  require every it: Singer {
    if now.knows(it, rift.news) { knowers.has(it) }
  }

  claim is_in_reach(rift, knowers, next.formation())

  prove every it in next.whispers {
    if it.news == rift.news { could_know(it.listener, knowers, next.formation()) }
  } by {
    if now.whispers.has(it) {
      prove knowers.has(it.listener)
    } else {
      prove now.knows(it.teller, rift.news)
      prove knowers.has(it.teller) and next.formation().can_talk(it.teller, it.listener)
    }
  }

  prove knowers.has(rift.news.source)
  prove could_know(rift.news.source, knowers, next.formation())
}

proof fn stays_in_reach(rift: Rift, knowers: [Singer], formation: Formation, closer: Formation) {
  require is_in_reach(rift, knowers, formation)
  require every a: Singer {
    every b: Singer {
      if formation.can_talk(a, b) { closer.can_talk(a, b) }
    }
  }

  claim is_in_reach(rift, knowers, closer)
}
