import test_tabs { BrowserTab, css }
import ../helpers { choose, open_and_click_through, open_muted }
import ../rules/cue { Cue }
import ../rules/model { Model, forerunner }
import ../rules/pencil
import ../rules/rehearsals
import ../walk { Account, Steps, VersesSung }

with test_tabs

fn said_of(tab: BrowserTab, rift: Rift) -> Text {
  tab.texts(css("li[data-rift={rift.name}] .standing")).join("")
}

test "each rift says what it's waiting for" {
  tab = open_muted()
  expect said_of(tab, :duet) == "Iris must hear Barnaby's apology from Barnaby himself."
  expect said_of(tab, :marrow)
    == "Gus must hear what the goat ate, which starts with Noor. Then the pair must meet."
  expect said_of(tab, :fruitcake).starts_with(
    "Maud and Dot must hear the lost ingredient, which starts with Cedric and passes only"
  )
  expect said_of(tab, :rota) == "Not until The Marrow Affair is mended."
}

test "a promised reconciliation isn't counted until it's sung" {
  tab = open_muted()
  choose(tab, Cue { let_go: :barnaby })
  expect said_of(tab, :duet) == "♥ They'll make it up if you sing now."
  expect tab.texts(css(".tally")) == ["Verse 1 of 5 · 0 mended"]
  tab.click("Sing verse 1")
  tab.click("On to verse 2")
  expect said_of(tab, :duet) == "♥ Mended."
  expect said_of(tab, :punch).starts_with("Kofi must hear the honey wassail")
  expect tab.texts(css(".tally")) == ["Verse 2 of 5 · 1 mended"]
}

test "a sister who has heard is no longer waited for" {
  tab = open_and_click_through([Cue { let_go: :cedric }])
  expect said_of(tab, :fruitcake).starts_with("Dot must hear")
}

test "once the news has arrived, only the meeting is left" {
  tab = open_and_click_through(pencil.cues_for(:letter)[..3])
  expect said_of(tab, :letter) == "The news has arrived. Now bring the two of them together."
}

test "the conductor is warned in the verse that would spoil Otto's confession" {
  tab = open_and_click_through([Cue {}; 2])
  expect said_of(tab, :knot) == "Careful! If you sing now, Winifred will hear it from Pip."
  choose(tab, Cue { fruitcake: :pip })
  expect said_of(tab, :knot) == "Winifred must hear who tied the goose from Otto himself."
}

test "gossip spoils Otto's confession, and all that would have followed it" {
  tab = open_and_click_through([Cue {}; 3])
  expect said_of(tab, :knot) == "Too late. Winifred heard it from Pip."
  expect said_of(tab, :letter) == "Not tonight. It needed The Granny Knot."
  expect said_of(tab, :wedding) == "Not tonight. It needed The Lost Letter."
}

test "nobody is asked to bring a pair together once the carol is over" {
  tab = open_and_click_through(pencil.cues_for(:letter)[..3] + [Cue {}; 2])
  tab.click("Unfinished business")
  expect said_of(tab, :letter) == "Too late. There aren't enough verses left."
  expect said_of(tab, :duet) == "Too late. There aren't enough verses left."
  expect said_of(tab, :punch) == "Not tonight. It needed The Unfinished Duet."
}

test "nobody is asked to wait for forerunners that would use up the verses" {
  tab = open_and_click_through([Cue {}; 3])
  expect said_of(tab, :voyage) == "Too late. There aren't enough verses left."
  expect said_of(tab, :punch) == "Not until The Unfinished Duet is mended."
}

test "one proposal rules out the other" {
  tab = open_and_click_through(pencil.cues_for(:wedding))
  tab.click("Unfinished business")
  expect said_of(tab, :voyage) == "Too late. Noor has said yes to Felix."
}

test "opening a rift lights up its singers and its news" {
  tab = open_muted()
  tab.click(css("li[data-rift=marrow] .summary"))
  expect tab.count(css(".spotlight")) == 2 and tab.count(css(".sought")) == 1
  expect tab.count(css("[data-singer=gus] .spotlight, [data-singer=cedric] .spotlight")) == 2
  expect tab.count(css("[data-singer=noor] .sought")) == 1
  tab.click(css("li[data-rift=marrow] .summary"))
  expect tab.count(css(".spotlight, .sought, .grievance")) == 0
}

test "the open rift closes once it's mended, but otherwise stays, as does the job in hand" {
  tab = open_and_click_through([Cue { let_go: :barnaby }])
  expect tab.count(css(".summary[aria-expanded=true], .spotlight")) == 0
  expect tab.attribute(css(".take-up[aria-pressed=true]"), "aria-label") == "Let go"

  tab.click(css("li[data-rift=marrow] .summary"))
  tab.click("Sing verse 2")
  tab.click("On to verse 3")
  expect tab.texts(css(".summary[aria-expanded=true] .title")) == ["The Marrow Affair"]
  expect tab.count(css(".spotlight")) == 2
  expect tab.count(css("[data-singer=gus] .spotlight, [data-singer=cedric] .spotlight")) == 2
}

test "every rift's line is right all through an eventful evening" {
  walk.check_each([], walk.through(each(rehearsals.eventful)), expect_true_programme)
}

test "every rift's line is right wherever the conductor wanders from an eventful evening" (
  which: u8,
  sung: VersesSung,
  next: Cue,
  steps: Steps,
) {
  set_time_limit(120s)
  cues = rehearsals.eventful[Int(which) % rehearsals.eventful.size]
  walk.check_each(cues[..sung], walk.through([next]) + steps, expect_true_programme)
}

fn expect_true_programme(tab: BrowserTab, account: Account) {
  if not account.is_choosing() { tab.click("Unfinished business") }
  (now, on_slate) = (account.so_far(), account.on_slate())
  lines = tab.texts(css(".standing"))
  expect lines.map(without_errand) == Rift.all.map(rift => line_for(rift, now, on_slate))
  expect tab.texts(css(".lost .title"))
    == Rift.all.filter(it => now.is_lost(it)).map(it => Text(quarrels.title(it)))
}

// What follows "must hear" is the same all evening.
fn without_errand(line: Text) -> Text {
  (start, rest) = line.cut_text(" must hear ")
  if rest is none { line } else { "{start} must hear…" }
}

fn line_for(rift: Rift, now: Model, on_slate: Model) -> Text {
  if now.mended.has(rift) { return "♥ Mended." }
  if on_slate.mended.has(rift) { return "♥ They'll make it up if you sing now." }
  if now.why_too_late(rift) is some(reason) { return "Too late. {reason}" }
  if rift == :knot and on_slate.telltale is some(teller) {
    return "Careful! If you sing now, Winifred will hear it from {teller.label}."
  }

  if forerunner(rift) is some(first) and not now.mended.has(first) {
    title = quarrels.title(first)
    return if now.is_lost(first) {
      "Not tonight. It needed {title}."
    } else {
      "Not until {title} is mended."
    }
  }

  hearers = now.uninformed(rift)
  if hearers.is_empty() {
    return "The news has arrived. Now bring the two of them together."
  }

  "{hearers.map(it => it.label).join(" and ")} must hear…"
}
