import test_tabs { BrowserTab, css, role }
import ../helpers { conduct, head_of, open_muted }
import ../rules/cue { Cue }
import ../rules/pencil
import ../rules/rehearsals

with test_tabs

fn party_after(cues: [Cue]) -> BrowserTab {
  tab = open_muted()
  conduct(tab, cues)
  expect not tab.is_visible("Party")
  tab.click("Hold the last chord")
  expect tab.is_visible("Party")
  tab
}

// From the left they end on A E A C E B G F E D G C. Seven of those are in C major, and as many in
// A minor, and both have two roots.
test "the party is told from where everyone hangs" {
  tab = party_after(pencil.cues_for(:wedding))
  expect tab.is_visible(role(:img, "The choir is sounding C major"))
  expect tab.texts(css(".afterparty h2")) == ["The Long Table"]
  expect tab.texts(css(".harmony"))
    == ["7 of the 12 are on C major, with other suggestions from Cedric, Noor, Otto, Gus and Pip."]
  expect tab.count(css(".in-tune")) == 7 and tab.count(css(".in-tune[data-note='felix C']")) == 1
  expect tab.texts(css(".huddle b")) == [
    "Cedric, Noor, Felix, Iris, Pip and Maud come down together in the Christmas tree.",
    "Barnaby comes down alone through the paper chains.",
    "Otto, Dot and Winifred come down together in the Christmas tree.",
    "Gus comes down alone through the paper chains.",
    "Kofi comes down alone beside the mince pies.",
  ]
  expect tab.has_text(css(".afterparty"), "Gus measures the sprouts.")
  expect tab.has_text(css(".afterparty"), "Kofi says that he's happy")
  expect tab.texts(css(".epilogue")).map(it => it.first_bytes(14))
    == ["Winifred keeps", "Pip writes to ", "Felix and Noor"]
  expect tab.count(css(".basses")) == 0
}

test "the basses can be left in the rafters, with nothing mended" {
  tab = party_after([Cue {}, Cue {}, Cue {}, Cue { solo: :otto }, Cue { solo: :barnaby }])
  expect tab.count(css(".basses")) == 1 and tab.count(css(".epilogue")) == 0
  expect tab.has_text(css(".farewell"), "the grudge that they came with")
}

test "all twelve can end on the chord" {
  tab = party_after([
    Cue {},
    Cue { solo: :noor, let_go: :kofi },
    Cue { solo: :felix },
    Cue { fruitcake: :maud },
    Cue { solo: :otto, fruitcake: :winifred },
  ])
  expect tab.has_text(css(".harmony"), "All twelve are on C major")

  // The bands lie along C, E and G in both octaves.
  expect tab.count(css(".chord-note")) == 6
  for y in [550, 470, 390, 270, 190, 110] {
    expect tab.count(css(".chord-note[d='M116 {y}H1064']")) == 1
  }
}

test "another evening puts everyone back" {
  tab = party_after(pencil.cues_for(:voyage))
  tab.click("Another evening")
  expect tab.texts(css(".tally")) == ["Verse 1 of 5 · 0 mended"]
  expect head_of(tab, :barnaby) == (230, 190) and tab.count(css(".tie")) == 3
}

test "twelve who come down together get a line each, after the epilogues" {
  tab = party_after(rehearsals.seven_mended)
  nights = tab.texts(css(".night"))
  expect tab.count(css(".huddle")) == 1 and tab.count(css(".night .faces")) == 12
  expect Singer.all.all(singer => nights.count(it => it.starts_with(singer.label)) == 1)
  expect tab.count(css(".epilogue")) == 7
  expect tab.texts(css(".epilogue, .huddle p"))
    == tab.texts(css(".epilogue")) + tab.texts(css(".huddle b")) + nights
}
