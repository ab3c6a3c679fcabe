import test_tabs { BrowserTab, css, role }
import ../helpers { choose, open_and_click_through, open_from_save }
import ../rules/cue { Cue }
import ../rules/pencil
import ../rules/rehearsals { sung_out }
import ../rules/cast { Singer }

with test_tabs

// From the left they end on A E A C E B G F E D G C. Seven of those are in C major, and as many in
// A minor, and both have two roots.
test "the party is told from where everyone hangs" {
  tab = open_and_click_through(pencil.cues_for(:wedding))
  expect tab.is_visible(role(:img, "The choir is sounding C major"))
  expect tab.texts(css(".afterparty h2")) == ["The Long Table"]
  expect tab.texts(css(".harmony"))
    == ["7 of the 12 are on C major, with other suggestions from Cedric, Noor, Otto, Gus and Pip."]
  expect tab.count(css(".in-tune")) == 7 and tab.count(css(".in-tune[data-note='felix C']")) == 1
  expect tab.texts(css(".landing b")) == [
    "Cedric, Noor, Felix, Iris, Pip and Maud come down together in the Christmas tree.",
    "Barnaby comes down alone through the paper chains.",
    "Otto, Dot and Winifred come down together on top of the hymn book cupboard.",
    "Gus comes down alone with most of the mistletoe.",
    "Kofi comes down alone beside the mince pies.",
  ]
  expect tab.has_text(css(".afterparty"), "Gus measures the sprouts.")
  expect tab.has_text(css(".afterparty"), "Kofi says that he's happy")
  expect tab.texts(css(".epilogue")).map(it => it.first_bytes(14))
    == ["Winifred keeps", "Pip writes to ", "Felix and Noor"]
  expect tab.count(css(".basses")) == 0
}

test "two verses' jobs can lead to The Goose Chase, The Lantern Walk or The Barn Dance" {
  (first, second, title, chord) = each(
    (Cue { solo: :maud }, Cue { fruitcake: :barnaby }, "The Goose Chase", "B diminished"),
    (Cue { solo: :cedric }, Cue { solo: :felix }, "The Lantern Walk", "A minor"),
    (Cue { solo: :felix, let_go: :noor }, Cue { fruitcake: :iris }, "The Barn Dance", "G major"),
  )
  tab = open_and_click_through(sung_out([first, second]))
  expect tab.texts(css(".afterparty h2")) == [title]
  expect tab.texts(css(".harmony"))[0].starts_with("7 of the 12 are on {chord},")
}

test "a singer who is alone in missing the chord is named alone" {
  cues = [Cue { solo: :felix }, Cue { solo: :otto }, Cue { fruitcake: :winifred }]
  tab = open_and_click_through(sung_out(cues))
  expect tab.texts(css(".harmony"))
    == ["11 of the 12 are on C major, with other suggestions from Noor."]
}

test "the basses can be left in the rafters, with nothing mended" {
  tab = open_and_click_through([
    Cue {},
    Cue {},
    Cue {},
    Cue { solo: :otto },
    Cue { solo: :barnaby },
  ])
  expect tab.count(css(".basses")) == 1 and tab.count(css(".epilogue")) == 0
  expect tab.has_text(css(".farewell"), "the grudge that they came with")
}

test "all twelve can end on the chord" {
  tab = open_and_click_through([
    Cue {},
    Cue { solo: :noor, let_go: :kofi },
    Cue { solo: :felix },
    Cue { fruitcake: :maud },
    Cue { solo: :otto, fruitcake: :winifred },
  ])
  expect tab.has_text(css(".harmony"), "All twelve are on C major")

  // The bands lie along C, E and G in both octaves.
  expect tab.count(css(".chord-note")) == 6
  for y in [550, 470, 390, 270, 190, 110] {
    expect tab.count(css(".chord-note[d='M116 {y}H1064']")) == 1
  }
}

test "twelve who come down together get a line each, after the epilogues" {
  tab = open_and_click_through(rehearsals.seven_mended)
  nights = tab.texts(css(".night"))
  expect tab.count(css(".landing")) == 1 and tab.count(css(".night .faces")) == 12
  expect Singer.all.all(singer => nights.count(it => it.starts_with(singer.label)) == 1)
  expect tab.count(css(".epilogue")) == 7
  expect tab.texts(css(".epilogue, .landing p"))
    == tab.texts(css(".epilogue")) + tab.texts(css(".landing b")) + nights
}

const duet_line = "Barnaby gets as far as Iris's elbow, and offers it a mince pie."
const knot_line = "Winifred leaves a book of knots in Otto's hat, open at the granny."
const marrow_line = "Gus glares at the Hendersons' goat, and almost nods to Cedric."
const fruitcake_line = "Maud and Dot both reach for the cold tea, and both let go."
const punch_line = "Kofi leaves honey and one clove by Dot's coat, unsigned."
const letter_line = "Pip fetches her letter from behind the clock, and can't look at Felix."
const rota_line = "Maud brings Iris a leek, label and all, and loses her nerve."

fn headings(tab: BrowserTab) -> List<Text> { tab.texts(css(".afterparty h3")) }

fn near_miss_lines(tab: BrowserTab) -> List<Text> { tab.texts(css(".near-miss")) }

fn land_together(tab: BrowserTab, one: Str, other: Str) -> Bool {
  tab.texts(css(".landing b")).any(it => it.contains(one) and it.contains(other))
}

test "with no jobs at all, The Granny Knot is a near miss, which mends nothing" {
  tab = open_and_click_through([Cue {}; 5])
  expect headings(tab) == ["So Nearly", "How They Came Down"]
  expect near_miss_lines(tab) == [knot_line]
  expect tab.texts(css(".tally")) == ["Verse 5 of 5 · 0 mended"]
  expect tab.count(css(".tie")) == 3
  expect tab.is_visible(role(:img, "The choir is sounding E minor"))
  expect tab.has_text(css(".farewell"), "the grudge that they came with")
  tab.click("Scrapbook")
  expect tab.texts(css(".totals"))
    == ["0 of 9 reconciliations · 1 of 7 parties · most in one evening: 0"]
}

test "if no pair come down together, there's no heading for near misses" {
  tab = open_and_click_through(sung_out([Cue { solo: :pip }]))
  expect headings(tab) == ["How They Came Down"] and near_miss_lines(tab) == []
}

const three_near_misses: List<Cue> = [
  Cue {},
  Cue { let_go: :otto },
  Cue {},
  Cue { fruitcake: :barnaby },
  Cue {},
]

test "near misses come in the programme's order, and are the same after a reload" {
  tab = open_and_click_through(three_near_misses)
  expect near_miss_lines(tab) == [duet_line, knot_line, marrow_line]
  tab.reload()
  expect near_miss_lines(tab) == [duet_line, knot_line, marrow_line]
}

test "each near miss has its own pair's faces" {
  tab = open_from_save(three_near_misses)
  expect tab.count(css(".near-miss .figure")) == 6
  for at, pair in [["barnaby", "iris"], ["otto", "winifred"], ["cedric", "gus"]] {
    for side, name in pair {
      face = ".afterparty > :nth-child({at + 1} of .near-miss) .faces > :nth-child({side + 1})"
      hair = tab.attribute(css("[data-singer={name}] .hair"), "d") else panic("nobody is there")
      expect tab.attribute(css("{face} .hair"), "d") == hair
    }
  }
}

const two_of_each: List<Cue> = [
  Cue { solo: :kofi },
  Cue { fruitcake: :barnaby },
  Cue { let_go: :barnaby },
  Cue { let_go: :gus },
  Cue {},
]

test "near misses come between the epilogues and the landings, and no rift has both" {
  tab = open_and_click_through(two_of_each)
  epilogues = tab.texts(css(".epilogue"))
  expect epilogues.map(it => it.first_bytes(15)) == ["Barnaby and Iri", "Dot's new punch"]
  expect land_together(tab, "Kofi", "Dot")
  expect tab.texts(css(".afterparty h3, .epilogue, .near-miss, .landing b"))
    == ["And Afterwards"]
      + epilogues
      + ["So Nearly", knot_line, fruitcake_line, "How They Came Down"]
      + tab.texts(css(".landing b"))
}

test "a near miss goes if the last verse is sung again, and its pair are parted" {
  tab = open_and_click_through(two_of_each)
  tab.click("Back a verse")
  choose(tab, Cue { solo: :winifred })
  tab.click("Sing verse 5")
  tab.click("Hold the last chord")
  expect tab.has_text(css(".afterparty"), "Winifred comes down alone")
  expect near_miss_lines(tab) == [fruitcake_line]
}

test "a proposal has no near miss" {
  tab = open_and_click_through([
    Cue { solo: :kofi, let_go: :noor },
    Cue { solo: :dot },
    Cue { let_go: :barnaby },
    Cue { let_go: :gus },
    Cue {},
  ])
  expect tab.count(css(".epilogue")) == 1 and land_together(tab, "Kofi", "Noor")
  expect near_miss_lines(tab) == [knot_line, punch_line]
}

test "the letter and the rota can be near misses, and aren't counted" {
  tab = open_and_click_through([
    Cue { fruitcake: :winifred, let_go: :otto },
    Cue { solo: :cedric, fruitcake: :pip, let_go: :gus },
    Cue { solo: :kofi, fruitcake: :gus, let_go: :barnaby },
    Cue { solo: :maud, let_go: :iris },
    Cue { solo: :felix, fruitcake: :pip, let_go: :barnaby },
  ])
  expect tab.count(css(".epilogue")) == 3 and near_miss_lines(tab) == [letter_line, rota_line]
  expect tab.texts(css(".tally")) == ["Verse 5 of 5 · 3 mended"] and tab.count(css(".tie")) == 6
}

test "Maud and Dot don't reach for cold tea that they've never heard of" {
  tab = open_and_click_through(sung_out([Cue {}, Cue { let_go: :dot }]))
  expect land_together(tab, "Maud", "Dot") and not land_together(tab, "Otto", "Winifred")
  expect headings(tab) == ["How They Came Down"] and near_miss_lines(tab) == []
}

// Each landing, as who comes down and where.
fn landings_told(tab: BrowserTab) -> List<(Text, Text)> {
  tab.texts(css(".landing b")).map(line => {
    sentence = line.replace(" comes down alone ", "|").replace(" come down together ", "|")
    (who, some(place)) = sentence.cut('|') else panic("it has another form")
    (Text(who), Text(place))
  })
}

test "with no jobs at all, eight landings are in eight places, also after a reload" {
  tab = open_and_click_through([Cue {}; 5])
  told = landings_told(tab)
  expect told.map(it => it.0) == [
    "Cedric",
    "Barnaby",
    "Noor",
    "Felix",
    "Iris, Otto, Gus, Pip and Winifred",
    "Maud",
    "Kofi",
    "Dot",
  ]
  expect told[..4].map(it => it.1) == [
    "beside the mince pies.",
    "through the paper chains.",
    "on the piano.",
    "in the front row's laps.",
  ]
  expect tab.texts(css(".landing b"))[4..] == [
    "Iris, Otto, Gus, Pip and Winifred come down together with most of the mistletoe.",
    "Maud comes down alone on the back half of the pantomime horse.",
    "Kofi comes down alone in the manger.",
    "Dot comes down alone on the tombola, which is still turning.",
  ]
  expect Set.of(told.map(it => it.1)).size == 8

  whole = tab.texts(css(".afterparty"))
  tab.reload()
  expect tab.texts(css(".afterparty")) == whole
}

test "twelve who come down alone do so in twelve places, and the first has the ladder" {
  told = landings_told(open_and_click_through([
    Cue { solo: :barnaby, fruitcake: :pip, let_go: :iris },
    Cue { solo: :felix, fruitcake: :cedric, let_go: :otto },
    Cue { solo: :barnaby, fruitcake: :felix, let_go: :noor },
    Cue { solo: :winifred, fruitcake: :cedric, let_go: :maud },
    Cue { solo: :iris, let_go: :dot },
  ]))
  expect told.map(it => it.0) == Singer.all.map(it => Text(it.label))
  expect Set.of(told.map(it => it.1)).size == 12
  expect told[1].1 == "by ladder, at midnight."
}

test "nobody leaves the snowed-in hall, and Otto's hat is only where the book is left" {
  tab = open_and_click_through([Cue {}; 5])
  lines = tab.texts(css(".afterparty p"))
  expect tab.texts(css(".afterparty h2")) == ["The Snowing In"]
  expect lines.filter(it => it.contains("Otto's hat")) == [knot_line]
  expect lines.filter(it => it.contains("away") or it.contains("home")) == []
}
