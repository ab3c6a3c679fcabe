import test_tabs { BrowserTab, css }
import ../helpers { choose, conduct, open_muted }
import ../rules/cue { Cue }
import ../rules/model { pair_in }
import ../rules/pencil
import ../rules/rehearsals
import ../walk

with test_tabs

test "a verse is told only once it has been sung" {
  tab = open_muted()
  choose(tab, Cue { let_go: :barnaby })
  tab.click("Story so far")
  expect tab.count(css(".blank")) == 1 and tab.count(css(".chapter")) == 0

  tab.click("Sing verse 1")
  expect tab.texts(css(".scene h3")) == ["The Unfinished Duet"]
  expect tab.texts(css(".sequel")) == ["Barnaby is now ready to tell: the honey wassail"]
  expect tab.texts(css(".told"))
    == ["Barnaby tells Iris.", "Otto tells Barnaby and Gus.", "Noor tells Cedric."]
}

test "the latest verse comes first, and a mishap stays in its own verse" {
  tab = open_muted()
  conduct(tab, [Cue {}; 4])
  expect tab.texts(css(".chapter h2")) == ["Verse 4", "Verse 3", "Verse 2", "Verse 1"]
  expect tab.texts(css(".told"))
    == ["Pip tells Winifred.", "Gus tells Pip.", "Otto tells Iris and Gus."]
  expect tab.count(css("[data-verse='4'] .hush")) == 1 and tab.count(css(".mishap")) == 1
  expect tab.has_text(css("[data-verse='3'] .mishap"), "Winifred hears it from Pip.")
}

test "a mishap is still told when the verses have run out as well" {
  tab = open_muted()
  conduct(tab, [Cue {}; 5])
  expect tab.has_text(css("[data-verse='3'] .mishap"), "Winifred hears it from Pip.")
}

test "a scene in the last verse leaves nobody ready to tell anything" {
  tab = open_muted()
  conduct(tab, [Cue {}; 4] + [Cue { let_go: :barnaby }])
  expect tab.texts(css(".scene h3")) == ["The Unfinished Duet"]
  expect tab.count(css(".sequel")) == 0
}

test "what's said in a scene isn't a whisper, so Dot is told the recipe again" {
  tab = open_muted()
  conduct(tab, [Cue { solo: :kofi, let_go: :barnaby }, Cue { let_go: :gus }, Cue {}, Cue {}])
  expect tab.texts(css("[data-verse='3'] .scene h3")) == ["A Remark About Punch"]
  expect tab.has_text(css("[data-verse='3'] .scene"), "Honey, and one clove.")
  expect tab.texts(css("[data-verse='4'] .rumour:has([data-news=wassail]) .told"))
    == ["Kofi tells Maud and Dot."]
}

test "every scene can be reached by clicking" {
  rift = each(Rift.all)
  cues = pencil.cues_for(rift)
  tab = open_muted()
  conduct(tab, cues)
  expect tab.texts(css("[data-verse='{cues.size}'] h3")).has(quarrels.title(rift))
}

test "when both suitors ask in the same verse, Kofi is let down" {
  tab = open_muted()
  conduct(tab, rehearsals.two_proposals)
  titles = tab.texts(css(".scene h3"))
  expect titles.has("Special Delivery") and not titles.has("The Puffin Boat")
  expect tab.texts(css(".mishap"))
    == ["Noor tells Kofi, as gently as helium allows, that Felix asked first."]
}

test "every whisper and scene that a verse tells of is along a dotted line on the slate" {
  walk.check_each([], walk.through(each(rehearsals.eventful)), (tab, account) => {
    if not account.is_listening { return }
    chapter = "[data-verse='{account.sung.size}']"
    for sentence in tab.texts(css("{chapter} .told")) {
      (tellers, some(listeners)) = sentence.cut_text(" tells ") else panic("nobody is told")
      [teller] = named_in(tellers) else panic("it has no one teller")
      expect named_in(listeners).all(listener => are_joined(tab, teller, listener))
    }

    titles = tab.texts(css("{chapter} h3"))
    for rift in Rift.all.filter(it => titles.has(quarrels.title(it))) {
      (one, other) = pair_in(rift)
      expect are_joined(tab, one, other)
    }
  })
}

fn named_in(words: Str) -> List<Singer> { Singer.all.filter(it => words.contains(it.label)) }

fn are_joined(tab: BrowserTab, a: Singer, b: Singer) -> Bool {
  a != b and tab.count(css(".whisper-line[data-pair~={a.name}][data-pair~={b.name}]")) == 1
}
