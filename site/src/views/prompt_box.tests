import test_tabs { BrowserTab, css, role }
import ../helpers { choose, head_of, open_from_save, open_muted }
import ../rules/rehearsals { good_start }

with test_tabs

fn open_rift(tab: BrowserTab, rift: Rift) {
  closed = css("li[data-rift={rift.name}] .summary[aria-expanded=false]")
  if tab.count(closed) == 1 { tab.click(closed) }
}

fn answer(tab: BrowserTab) -> List<Text> { tab.texts(css(".answer p:not(.proviso)")) }

fn ask(tab: BrowserTab, rift: Rift) -> List<Text> {
  open_rift(tab, rift)
  tab.click("Ask the prompter")
  answer(tab)
}

fn is_offered(tab: BrowserTab, rift: Rift) -> Bool {
  tab.click("Unfinished business")
  open_rift(tab, rift)
  tab.is_visible("Ask the prompter")
}

fn saved(tab: BrowserTab) -> (Text?, Text?) {
  (tab.stored(:local, "evening"), tab.stored(:local, "scrapbook"))
}

test "a way ignores the unsung jobs, and replaces them when it's chalked in" {
  tab = open_muted()
  choose(tab, Cue { solo: :pip })
  way: List<Text> = ["Verse 1: Let Cedric go.", "Verse 2: Let Dot go."]
  expect ask(tab, :fruitcake) == way
  expect tab.texts(css(".holder")) == ["Pip", "nobody", "nobody"]
  expect not tab.is_visible("It's on the slate.")

  tab.click("Chalk it in")
  expect tab.texts(css(".holder")) == ["pick a singer", "nobody", "Cedric"]
  expect head_of(tab, :cedric) == (390, 430) and tab.is_visible("It's on the slate.")
  expect answer(tab) == way and saved(tab) == (none, none)

  tab.click("Sing verse 1")
  tab.click("On to verse 2")
  expect answer(tab) == []
  expect ask(tab, :fruitcake) == ["Verse 2: Let Dot go."]
}

test "a way names its cost, and each rift keeps its own answer" {
  tab = open_from_save(good_start[..3])
  letter: List<Text> = ["Verse 4: Let Pip go."]
  expect ask(tab, :letter) == letter
  open_rift(tab, :wedding)
  expect answer(tab) == [] and tab.is_visible("Stuck? Read the pencil note")
  expect ask(tab, :wedding) == [
    "Verse 4: Let Pip go.",
    "Verse 5: Just sing.",
    "That costs Mother's Fruitcake, A Remark About Punch and The Flower Rota.",
  ]
  tab.click("Story so far")
  tab.click("Unfinished business")
  open_rift(tab, :letter)
  expect answer(tab) == letter
}

test "a way doesn't cost a rift for which there's no way" {
  tab = open_from_save([Cue {}; 4])
  for rift in [Rift.marrow, :fruitcake] { expect ask(tab, rift) == ["There's no way from here."] }
  expect ask(tab, :duet) == ["Verse 5: Let Barnaby go."]

  expect ask(open_from_save([Cue {}, Cue {}, Cue { fruitcake: :winifred }, Cue {}]), :knot)
    == ["Verse 5: Let Otto go.", "That costs The Unfinished Duet."]
  expect ask(open_from_save([Cue {}, Cue { let_go: :dot }, Cue {}]), :fruitcake) == [
    "Verse 4: Let Maud go.",
    "Verse 5: Let Maud go.",
    "That costs The Unfinished Duet and The Marrow Affair.",
  ]
}

test "with three or more verses left, a way costs every rift that it would lose" {
  expect ask(open_from_save([Cue { let_go: :cedric }]), :marrow).last()
    == "That costs The Granny Knot, The Lost Letter, Special Delivery and The Puffin Boat."
}

test "a rift that's waiting on its forerunner can be asked about" {
  expect ask(open_from_save([Cue { let_go: :barnaby }, Cue {}]), :voyage) == [
    "Verse 3: Solo for Kofi. Cake to Otto. Let Noor go.",
    "Verse 4: Let Kofi go.",
    "That costs The Granny Knot, The Lost Letter, The Flower Rota and Special Delivery.",
  ]
}

test "with no way, the prompter says whether it has looked to the end" {
  expect ask(open_from_save([Cue {}]), :fruitcake) == ["Not in the next two verses."]

  tab = open_from_save([Cue {}; 3])
  expect ask(tab, :fruitcake) == ["There's no way from here."] and not tab.is_visible("Chalk it in")
  expect tab.has_text(css("li[data-rift=fruitcake] .standing"), "Maud and Dot must hear")
  tab.click("Back a verse")
  expect answer(tab) == []
  expect ask(tab, :fruitcake) == [
    "Verse 3: Let Cedric go.",
    "Verse 4: Let Dot go.",
    "That costs The Granny Knot, A Remark About Punch, The Lost Letter, The Flower Rota, Special Delivery and The Puffin Boat.",
  ]
}

test "an answer stays while jobs change, even once they would mend the rift" {
  tab = open_from_save([Cue {}; 4])
  way: List<Text> = ["Verse 5: Let Barnaby go."]
  expect ask(tab, :duet) == way
  tab.click("Chalk it in")
  expect tab.is_visible("♥ They'll make it up if you sing now.") and answer(tab) == way
  choose(tab, Cue { solo: :dot })
  expect tab.texts(css(".holder")) == ["Dot", "nobody", "Barnaby"]
  expect answer(tab) == way and ask(tab, :duet) == way
}

test "an answer goes with a reload, or a fresh start" {
  tab = open_from_save([Cue {}])
  way = ask(tab, :duet)
  tab.reload()
  expect way != [] and answer(tab) == []
  expect ask(tab, :duet) == way
  tab.click("From the top")
  tab.click("Cancel")
  expect answer(tab) == way
  tab.click("From the top")
  tab.click("Start again")
  expect answer(tab) == []
}

test "no prompter is offered for a rift that's mended or lost" {
  expect not is_offered(open_from_save([Cue { let_go: :barnaby }]), :duet)
  expect not is_offered(open_from_save([Cue {}; 3]), :knot)

  // Here the unsung verse would spoil it, but hasn't yet.
  expect is_offered(open_from_save([Cue {}; 2]), :knot)
}

test "no prompter is offered during a verse, or at the party" {
  tab = open_from_save([Cue {}; 4])
  expect ask(tab, :duet) != []
  for _ in 0..2 {
    tab.click(css("#baton"))
    expect not Rift.all.any(rift => is_offered(tab, rift))
    expect tab.count(css(".prompter")) == 0
  }
}

test "the keyboard asks and chalks in, however long a key is held" {
  key = each("enter", "space")
  tab = open_muted()
  tab.focus(css("li[data-rift=duet] .summary"))
  for label in ["Ask the prompter", "Chalk it in"] { hold_on_next(tab, label, key) }
  expect tab.texts(css(".holder")) == ["pick a singer", "nobody", "Barnaby"]
  expect tab.is_visible("Sing verse 1")
}

fn hold_on_next(tab: BrowserTab, label: Str, key: Str) {
  tab.press("tab")
  tab.key_down(key)
  tab.key_repeat(key)
  tab.key_up(key)
  expect tab.is_focused(role(:button, label))
}

fn ask_for(tab: BrowserTab, label: Str) -> List<Text> {
  tab.click(role(:button, label))
  expect tab.texts(css(".last-verse .proviso")) == ["To end on {label}:"]
  answer(tab)
}

fn marked(tab: BrowserTab) -> List<Chord> {
  starred = tab.texts(css(".chords [aria-describedby=lacking]:has(.star)"))
  Chord.all.filter(it => starred.any(text => text.starts_with(it.label)))
}

test "a chord that no jobs end on has nothing to chalk in" {
  tab = open_from_save([Cue {}; 4])
  expect answer(tab) == []
  choose(tab, Cue { solo: :pip })
  expect ask_for(tab, "E minor")
    == ["Verse 5: Let Barnaby go.", "The evening will end with 1 mended."]
  expect tab.is_visible("Chalk it in")
  expect ask_for(tab, "G major") == ["There's no way from here."]
  expect not tab.is_visible("Chalk it in")
}

test "asking for chords pastes nothing in, and singing one takes its mark away" {
  tab = open_from_save(good_start)
  before = saved(tab)
  seven = "The evening will end with 7 mended."
  expect ask_for(tab, "A minor") == ["Verse 5: Let Barnaby go.", seven]
  expect ask_for(tab, "C major") == ["Verse 5: Solo for Pip. Let Barnaby go.", seven]
  expect ask_for(tab, "D minor")[1] == "The evening will end with 6 mended."
  expect ask_for(tab, "F major")
    == ["Verse 5: Solo for Cedric. Cake to Pip. Let Barnaby go.", seven]
  expect saved(tab) == before and marked(tab) == Chord.all
  expect not tab.screen().contains("The Kitchen Party")

  for label in ["Chalk it in", "Sing verse 5", "Hold the last chord"] { tab.click(label) }
  expect tab.texts(css(".afterparty h2")) == ["The Kitchen Party"]
  expect tab.texts(css(".tally")) == ["Verse 5 of 5 · 7 mended"]

  tab.click("Another evening")
  tab.click("Start again")
  for _ in 0..8 {
    tab.click("Unfinished business")
    expect tab.count(css(".chords")) == 0
    tab.click(css("#baton"))
  }

  expect marked(tab) == Chord.all.filter(it => it != :f_major) and answer(tab) == []
}

test "a chord's answer stays while jobs change, and goes with the verse" {
  tab = open_from_save(good_start)
  way = ask_for(tab, "A minor")
  choose(tab, Cue { solo: :dot })
  expect answer(tab) == way
  steps: List<List<Text>> = [
    ["Sing verse 5", "Back a verse"],
    ["Back a verse", "Sing verse 4", "On to verse 5"],
  ]
  for label in each(steps) { tab.click(label) }
  expect tab.count(css(".chords button")) == 7 and answer(tab) == []
}

test "the keyboard reaches every chord, and then the way" {
  tab = open_from_save(good_start)
  tab.focus(role(:button, "C major"))
  for it in Chord.all[1..] { hold_on_next(tab, it.label, "enter") }
  tab.press("shift+tab")
  tab.press("space")
  tab.press("tab")
  hold_on_next(tab, "Chalk it in", "enter")
  expect tab.texts(css(".holder")) == ["pick a singer", "nobody", "Barnaby"]
}

test "both kinds of answer fit a phone, and can be tapped" {
  set_time_limit(120s)
  tab = open_from_save([Cue {}; 4])
  tab.resize(390, 800)
  tab.tap("Ask the prompter")
  tab.tap(role(:button, "E minor"))
  tab.tap(css(".last-verse .answer button"))
  expect tab.count(css(".answer")) == 2 and tab.texts(css("b.holder")) == ["Barnaby"]
  expect not tab.overflows_horizontally(css("html"))
    and not tab.overflows_horizontally(css(".leaf"))
}

// Searches for slow questions ended at these two, so they're the ones to give to `stet profile`.
test "the slowest cost that's known names just the one rift that has a way" {
  tab = open_from_save([
    Cue { solo: :iris, fruitcake: :felix, let_go: :winifred },
    Cue { solo: :otto, fruitcake: :kofi, let_go: :iris },
    Cue { solo: :pip, fruitcake: :noor, let_go: :otto },
  ])
  expect ask(tab, :marrow).last() == "That costs A Remark About Punch."
}

test "the slowest way that's known, chalked in and sung, mends its rift at the cost that was named" {
  tab = open_from_save([
    Cue { solo: :pip, fruitcake: :dot, let_go: :otto },
    Cue { solo: :otto, fruitcake: :dot, let_go: :iris },
  ])
  lost_before = tab.texts(css(".lost .title"))
  [_, second, cost] = ask(tab, :letter) else panic("the way has another shape")
  for label in ["Chalk it in", "Sing verse 3", "On to verse 4"] { tab.click(label) }
  expect ask(tab, :letter)[0] == second
  for label in ["Chalk it in", "Sing verse 4", "On to verse 5"] { tab.click(label) }

  expect tab.texts(css("li[data-rift=letter] .standing")) == ["♥ Mended."]
  expect tab.texts(css(".lost .title")).filter(it => not lost_before.has(it))
    == tab.texts(css(".title")).filter(it => cost.contains(it))
}
