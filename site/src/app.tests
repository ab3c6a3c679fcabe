import test_tabs { css, open_tab, role }
import ./helpers { choose, conduct, head_of, open_and_click_through, open_from_save, open_muted }
import ./rules/cue { Cue }
import ./rules/pencil

with test_tabs

test "the title is chalked, and can still be read as text" {
  tab = open_muted()
  expect tab.texts(css("h1")) == ["Basses in the Rafters"]
  expect tab.count(css("h1 path")) == 18
}

test "the evening in README.md plays as it's shown" {
  tab = open_muted()
  for label in ["Let go", "Barnaby", "Solo", "Kofi"] { tab.click(role(:button, label)) }
  expect tab.is_visible("♥ They'll make it up if you sing now.")
  for label in ["Sing verse 1", "On to verse 2", "Let go", "Gus", "Sing verse 2"] {
    tab.click(role(:button, label))
  }

  for verse in 3..=5 {
    tab.click("On to verse {verse}")
    tab.click("Sing verse {verse}")
  }

  expect tab.texts(css("[data-verse='1'] h3")) == ["The Unfinished Duet"]
  expect tab.texts(css("[data-verse='3'] h3")) == ["A Remark About Punch"]
  tab.click("Hold the last chord")
  expect tab.texts(css(".tally, .afterparty h2, .harmony")) == [
    "Verse 5 of 5 · 2 mended",
    "The Power Cut",
    "7 of the 12 are on D minor, with other suggestions from Barnaby, Iris, Maud, Pip and Dot.",
  ]
}

test "going back unsings a verse, and leaves its cue to be changed" {
  tab = open_muted()
  expect tab.is_disabled("Back a verse")
  conduct(tab, [Cue { let_go: :barnaby }])
  tab.click("On to verse 2")
  choose(tab, Cue { solo: :dot })
  tab.click("Back a verse")
  expect tab.texts(css(".tally")) == ["Verse 1 of 5 · 0 mended"]
  expect tab.texts(css(".holder")) == ["pick a singer", "nobody", "Barnaby"]
  expect tab.count(css(".tie")) == 3 and tab.count(css("[data-singer=iris] .thought")) == 0
  tab.reload()
  expect tab.is_visible("Sing verse 1")
}

test "starting from the top asks first, and then puts everyone back" {
  tab = open_muted()
  conduct(tab, [Cue { let_go: :barnaby }])
  tab.click("From the top")
  tab.click("Cancel")
  expect tab.texts(css(".tally")) == ["Verse 1 of 5 · 1 mended"]
  tab.click("From the top")
  tab.click("Start again")
  expect head_of(tab, :barnaby) == (230, 190)
  tab.reload()
  expect tab.texts(css(".tally")) == ["Verse 1 of 5 · 0 mended"]
}

test "another evening asks first, and then puts everyone back, but the scrapbook keeps the party" {
  evenings: List<(List<Cue>, List<Text>)> = [
    ([Cue {}; 5], ["The Snowing In"]),
    (
      pencil.cues_for(:voyage),
      ["The Unfinished Duet", "A Remark About Punch", "The Puffin Boat", "The Power Cut"],
    ),
  ]
  (cues, found) = each(evenings)
  tab = open_and_click_through(cues)
  told = tab.texts(css(".afterparty"))
  tab.click("Another evening")
  expect tab.is_visible("Start the evening again?")
  tab.click("Cancel")
  if each(false, true) { tab.reload() }
  expect told.size == 1 and tab.texts(css(".afterparty")) == told

  tab.click("Another evening")
  tab.click("Start again")
  expect tab.texts(css(".tally")) == ["Verse 1 of 5 · 0 mended"]
  expect head_of(tab, :barnaby) == (230, 190) and tab.count(css(".tie")) == 3
  tab.click("Scrapbook")
  expect tab.texts(css(".found b")) == found
}

test "pressing the baton over and over doesn't get past the question at the party" {
  key = each("enter", "space")
  tab = open_from_save([Cue {}; 5])
  tab.focus(css("#baton"))
  for _ in 0..4 { tab.press(key) }
  expect tab.texts(css(".tally")) == ["Verse 5 of 5 · 0 mended"]
}

test "an evening carries on after a reload" {
  tab = open_muted()
  conduct(tab, [Cue { let_go: :barnaby }, Cue { solo: :barnaby }])
  tab.reload()
  expect tab.texts(css(".tally")) == ["Verse 3 of 5 · 1 mended"]
  expect head_of(tab, :barnaby) == (470, 70) and head_of(tab, :iris) == (390, 150)
}

test "a verse that's sung in one tab doesn't move the choir in another" {
  first = open_muted()
  second = open_muted()
  conduct(first, [Cue { let_go: :barnaby }])
  conduct(second, [Cue { solo: :barnaby }])
  expect head_of(first, :barnaby) == (470, 190) and head_of(second, :barnaby) == (230, 70)
}

test "a saved evening that breaks the rules is set aside" {
  tab = open_muted()
  tab.store(
    :local,
    "evening",
    each(`{"cues":[{},{},{},{},{},{}]}`, `{"cues":[{"solo":"pip","let_go":"pip"}]}`, "goose"),
  )
  tab.reload()
  expect tab.is_visible("Sing verse 1")
}

test "the concert goes on when nothing can be saved" {
  tab = open_muted()
  tab.set_storage_full(true)
  conduct(tab, [Cue { let_go: :barnaby }, Cue {}])
  expect tab.texts(css(".tally")) == ["Verse 2 of 5 · 1 mended"]
}

test "the page fits a phone, and the baton is on a laptop's first screen" {
  tab = open_muted()
  tab.resize(360, 740)
  expect not tab.overflows_horizontally(css("html"))
  tab.resize(1366, 768)
  baton = tab.bounding_box(css("#baton"))
  expect baton.y + baton.height < 768.0
}

test "muting is remembered" {
  tab = open_tab("/")
  tab.click("Mute")
  tab.reload()
  expect tab.is_visible("Unmute")
}

test "a whole evening plays in a real browser, sound and all" {
  set_time_limit(120s)
  tab = open_tab("/")
  conduct(tab, [Cue { let_go: :barnaby }, Cue {}, Cue {}, Cue {}, Cue {}])
  tab.click("Hold the last chord")
  expect tab.count(css(".epilogue")) == 1 and tab.browser_messages() == []
}

test "a conductor who flails can't break the page" {
  set_time_limit(120s)
  open_tab("/").run_random_steps(150)
}

test "holding Enter or Space on any control does no more than pressing it" {
  set_time_limit(120s)
  key = each("enter", "space")
  tab = open_muted()
  conduct(tab, [Cue {}])
  tab.click("On to verse 2")
  choose(tab, Cue { solo: :pip })

  // That's enough presses to go right round the page.
  for _ in 0..each(0..37) { tab.press("tab") }
  tab.key_down(key)
  pressed = tab.screen()
  tab.key_repeat(key)
  expect tab.screen() == pressed
}
