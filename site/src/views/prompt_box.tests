import test_tabs { BrowserTab, css, role }
import ../helpers { choose, conduct, head_of, open_after, open_muted }
import ../rules/rehearsals { good_start }

with test_tabs

fn open_rift(tab: BrowserTab, rift: Rift) {
  closed = css("li[data-rift={rift.name}] .summary[aria-expanded=false]")
  if tab.count(closed) == 1 { tab.click(closed) }
}

fn answer(tab: BrowserTab) -> List<Text> { tab.texts(css(".answer p:not(.proviso)")) }

fn ask(tab: BrowserTab, rift: Rift) -> List<Text> {
  open_rift(tab, rift)
  tab.click("Ask the prompter")
  answer(tab)
}

fn is_offered(tab: BrowserTab, rift: Rift) -> Bool {
  tab.click("Unfinished business")
  open_rift(tab, rift)
  tab.is_visible("Ask the prompter")
}

fn saved(tab: BrowserTab) -> (Text?, Text?) {
  (tab.stored(:local, "evening"), tab.stored(:local, "scrapbook"))
}

test "a way ignores the unsung jobs, and replaces them when it's chalked in" {
  tab = open_muted()
  choose(tab, Cue { solo: :pip })
  way: List<Text> = ["Verse 1: Let Cedric go.", "Verse 2: Let Dot go."]
  expect ask(tab, :fruitcake) == way
  expect tab.texts(css(".holder")) == ["Pip", "nobody", "nobody"]
  expect not tab.is_visible("It's on the slate.")

  tab.click("Chalk it in")
  expect tab.texts(css(".holder")) == ["pick a singer", "nobody", "Cedric"]
  expect head_of(tab, :cedric) == (390, 430) and tab.is_visible("It's on the slate.")
  expect answer(tab) == way and saved(tab) == (none, none)

  tab.click("Sing verse 1")
  tab.click("On to verse 2")
  expect answer(tab) == []
  expect ask(tab, :fruitcake) == ["Verse 2: Let Dot go."]
}

test "a way names its cost, and each rift keeps its own answer" {
  tab = open_after(good_start[..3])
  letter: List<Text> = ["Verse 4: Let Pip go.", "That costs The Puffin Boat."]
  expect ask(tab, :letter) == letter
  open_rift(tab, :wedding)
  expect answer(tab) == [] and tab.is_visible("Stuck? Read the pencil note")
  expect ask(tab, :wedding) == [
    "Verse 4: Let Pip go.",
    "Verse 5: Just sing.",
    "That costs Mother's Fruitcake, A Remark About Punch, The Flower Rota and The Puffin Boat.",
  ]
  tab.click("Story so far")
  tab.click("Unfinished business")
  open_rift(tab, :letter)
  expect answer(tab) == letter
}

test "a rift that's waiting on its forerunner can be asked about" {
  expect ask(open_after([Cue { let_go: :barnaby }, Cue {}]), :voyage) == [
    "Verse 3: Solo for Kofi. Cake to Otto. Let Noor go.",
    "Verse 4: Let Kofi go.",
    "That costs The Granny Knot, The Lost Letter, The Flower Rota and Special Delivery.",
  ]
}

test "with no way, the prompter says whether it has looked to the end" {
  expect ask(open_after([Cue {}]), :fruitcake) == ["Not in the next two verses."]

  tab = open_after([Cue {}; 3])
  expect ask(tab, :fruitcake) == ["There's no way from here."] and not tab.is_visible("Chalk it in")
  expect tab.has_text(css("li[data-rift=fruitcake] .standing"), "Maud and Dot must hear")
  tab.click("Back a verse")
  expect answer(tab) == []
  expect ask(tab, :fruitcake) == [
    "Verse 3: Let Cedric go.",
    "Verse 4: Let Dot go.",
    "That costs The Granny Knot, A Remark About Punch, The Lost Letter, The Flower Rota, Special Delivery and The Puffin Boat.",
  ]
}

test "an answer stays while jobs change, even once they would mend the rift" {
  tab = open_after([Cue {}; 4])
  way: List<Text> = [
    "Verse 5: Let Barnaby go.",
    "That costs The Marrow Affair and Mother's Fruitcake.",
  ]
  expect ask(tab, :duet) == way
  tab.click("Chalk it in")
  expect tab.is_visible("♥ They'll make it up if you sing now.") and answer(tab) == way
  choose(tab, Cue { solo: :dot })
  expect tab.texts(css(".holder")) == ["Dot", "nobody", "Barnaby"]
  expect answer(tab) == way and ask(tab, :duet) == way
}

test "an answer goes with a reload, or a fresh start" {
  tab = open_after([Cue {}])
  way = ask(tab, :duet)
  tab.reload()
  expect way != [] and answer(tab) == []
  expect ask(tab, :duet) == way
  tab.click("From the top")
  tab.click("Cancel")
  expect answer(tab) == way
  tab.click("From the top")
  tab.click("Start again")
  expect answer(tab) == []
}

test "no prompter is offered for a rift that's mended or lost" {
  expect not is_offered(open_after([Cue { let_go: :barnaby }]), :duet)
  expect not is_offered(open_after([Cue {}; 3]), :knot)

  // Here the unsung verse would spoil it, but hasn't yet.
  expect is_offered(open_after([Cue {}; 2]), :knot)
}

test "nor during a verse, or at the party" {
  tab = open_after([Cue {}; 4])
  expect ask(tab, :duet) != []
  for _ in 0..2 {
    tab.click(css("#baton"))
    expect not Rift.all.any(rift => is_offered(tab, rift))
    expect tab.count(css(".prompter")) == 0
  }
}

test "the keyboard asks and chalks in, however long a key is held" {
  key = each("enter", "space")
  tab = open_muted()
  tab.focus(css("li[data-rift=duet] .summary"))
  for label in ["Ask the prompter", "Chalk it in"] { hold_on_next(tab, label, key) }
  expect tab.texts(css(".holder")) == ["pick a singer", "nobody", "Barnaby"]
  expect tab.is_visible("Sing verse 1")
}

fn hold_on_next(tab: BrowserTab, label: Str, key: Str) {
  tab.press("tab")
  tab.key_down(key)
  tab.key_repeat(key)
  tab.key_up(key)
  expect tab.is_focused(role(:button, label))
}
