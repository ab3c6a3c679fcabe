import test_tabs { css, role }
import ../helpers { open_muted, pick }

with test_tabs

test "the prologue's advice works, and is put away afterwards" {
  tab = open_muted()
  for name in tab.texts(css(".first-tip b")) { tab.click(role(:button, name)) }
  tab.click("Sing verse 1")
  expect tab.texts(css(".scene h3")) == ["The Unfinished Duet"]
  tab.click("On to verse 2")
  expect tab.count(css(".prologue")) == 0
}

test "the rules open and close, and the keys that they mention work" {
  tab = open_muted()
  tab.click("How to play")
  expect tab.has_text(role(:dialog), "The keys 1, 2 and 3 choose a job.")
  expect tab.texts(css("dt")).has("Prompter")
  tab.click("Close")
  tab.press("3")
  pick(tab, :gus)
  tab.press("2")
  pick(tab, :pip)
  tab.press("1")
  pick(tab, :dot)
  expect tab.texts(css(".holder")) == ["Dot", "Pip", "Gus"]
}

test "a pencil note is hidden until it's asked for" {
  tab = open_muted()
  tab.click(css("li[data-rift=rota] .summary"))
  expect not tab.is_visible("Solo for Cedric. Let Gus go.")
  tab.click("Stuck? Read the pencil note")
  expect tab.texts(css(".pencil-note li")) == [
    "Solo for Maud. Cake to Gus. Let Cedric go.",
    "Solo for Cedric. Let Gus go.",
    "Just sing.",
    "Just sing.",
  ]
}
