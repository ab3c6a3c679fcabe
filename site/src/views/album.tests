import test_tabs { BrowserTab, css }
import ../helpers { choose, conduct, open_muted }
import ../rules/cue { Cue }
import ../rules/pencil

with test_tabs

fn totals(tab: BrowserTab) -> Text {
  tab.click("Scrapbook")
  tab.texts(css(".totals")).join("")
}

test "a reconciliation that's only been promised isn't pasted in" {
  tab = open_muted()
  choose(tab, Cue { let_go: :barnaby })
  expect totals(tab) == "0 of 9 reconciliations · 0 of 7 parties · most in one evening: 0"
  expect tab.count(css(".found")) == 0
}

test "the scrapbook gathers several evenings, and counts a repeat once" {
  tab = open_muted()
  conduct(tab, pencil.cues_for(:voyage))
  tab.click("Hold the last chord")
  tab.click("Another evening")
  tab.click("Start again")
  conduct(tab, pencil.cues_for(:fruitcake) + [Cue { let_go: :barnaby }])
  tab.reload()
  expect totals(tab) == "4 of 9 reconciliations · 1 of 7 parties · most in one evening: 3"
  expect tab.texts(css(".found b")) == [
    "The Unfinished Duet",
    "Mother's Fruitcake",
    "A Remark About Punch",
    "The Puffin Boat",
    "The Power Cut",
  ]
}

test "two tabs paste into the same scrapbook" {
  first = open_muted()
  second = open_muted()
  conduct(first, pencil.cues_for(:duet))
  conduct(second, pencil.cues_for(:knot))
  expect totals(first) == "2 of 9 reconciliations · 0 of 7 parties · most in one evening: 1"
}

test "a party is pasted in as verse 5 is sung, even if the conductor goes back without reading it" {
  tab = open_muted()
  conduct(tab, [Cue {}; 5])
  tab.click("Back a verse")
  expect tab.texts(css(".chords button:not(:has(.star))")) == ["E minor"]
  expect tab.count(css(".chords .star")) == 6
  expect totals(tab) == "0 of 9 reconciliations · 1 of 7 parties · most in one evening: 0"
  expect tab.texts(css(".found b")) == ["The Snowing In"]
}

test "a scrapbook that can't be read starts afresh, and the evening goes on" {
  tab = open_muted()
  conduct(tab, [Cue { let_go: :barnaby }])
  tab.store(:local, "scrapbook", "goose")
  tab.reload()
  expect tab.texts(css(".tally")) == ["Verse 2 of 5 · 1 mended"]
  expect totals(tab) == "0 of 9 reconciliations · 0 of 7 parties · most in one evening: 0"
  tab.click("Close")
  tab.click("Sing verse 2")
  expect totals(tab) == "1 of 9 reconciliations · 0 of 7 parties · most in one evening: 1"
}
