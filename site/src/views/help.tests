import test_tabs { css, role }
import ../helpers { open_muted, pick }

with test_tabs

test "the prologue's advice works, and is put away afterwards" {
  tab = open_muted()
  for name in tab.texts(css(".first-tip b")) { tab.click(role(:button, name)) }
  tab.click("Sing verse 1")
  expect tab.texts(css(".scene h3")) == ["The Unfinished Duet"]
  tab.click("On to verse 2")
  expect tab.count(css(".prologue")) == 0
}

test "the rules open and close, and the keys that they mention work" {
  tab = open_muted()
  tab.click("How to play")
  expect tab.has_text(role(:dialog), "The keys 1, 2 and 3 choose a job.")
  expect tab.texts(css("dt")).has("Prompter")
  tab.click("Close")
  tab.press("3")
  pick(tab, :gus)
  tab.press("2")
  pick(tab, :pip)
  tab.press("1")
  pick(tab, :dot)
  expect tab.texts(css(".holder")) == ["Dot", "Pip", "Gus"]
}

test "a pencil note is hidden until it's asked for" {
  tab = open_muted()
  tab.click(css("li[data-rift=rota] .summary"))
  expect not tab.is_visible("Solo for Cedric. Let Gus go.")
  tab.click("Stuck? Read the pencil note")
  expect tab.texts(css(".pencil-note li")) == [
    "Solo for Maud. Cake to Gus. Let Cedric go.",
    "Solo for Cedric. Let Gus go.",
    "Just sing.",
    "Just sing.",
  ]
}

test "a phone's first screen has the tip and the three jobs, until verse 1 is sung" {
  set_time_limit(120s)
  tab = open_muted()
  tab.resize(390, 800)
  tips = tab.texts(css(".first-tip"))
  expect tips.size == 1 and tips[0].contains("Choose Let go, pick Barnaby")

  // The title is in sight too, so nothing has been scrolled.
  boxes = tab.bounding_boxes(css("h1, .ledge .first-tip, .take-up, #baton"))
  expect boxes.size == 6
  for box in boxes {
    expect box.x >= 0.0 and box.x + box.width <= 390.0
    expect box.y >= 0.0 and box.y + box.height <= 800.0
  }

  for name in tab.texts(css(".first-tip b")) { tab.click(role(:button, name)) }
  tab.click("Sing verse 1")
  expect tab.texts(css(".first-tip")) == []
  tab.click("On to verse 2")
  expect tab.texts(css(".first-tip")) == []
  tab.click("Back a verse")
  expect tab.texts(css(".ledge .first-tip")) == tips
}

test "a wide screen has the tip once, in the programme" {
  tab = open_muted()
  expect tab.texts(css(".prologue .first-tip")).size == 1
    and tab.texts(css(".ledge .first-tip")) == []
}
