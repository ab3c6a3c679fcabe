import test_tabs { css, role }
import ../helpers { choose, conduct, head_of, open_muted, pick }
import ../rules/cue { Cue }

with test_tabs

test "each job moves its singer as its card says, and tugs their friends" {
  tab = open_muted()
  expect tab.texts(css(".effect")) == ["↑ up 3", "↓ down 3", "→ right 3"]
  choose(tab, Cue { solo: :felix, fruitcake: :pip, let_go: :otto })
  expect tab.texts(css(".holder")) == ["Felix", "Pip", "Otto"]
  expect head_of(tab, :felix) == (390, 390) and head_of(tab, :cedric) == (150, 390)
  expect head_of(tab, :pip) == (790, 310) and head_of(tab, :otto) == (870, 230)
  expect tab.count(css("[data-singer=pip] .prop-fruitcake")) == 1
}

test "a job can be moved, swapped for another, or taken back" {
  tab = open_muted()
  pick(tab, :kofi)
  pick(tab, :dot)
  expect tab.texts(css(".holder")) == ["Dot", "nobody", "nobody"]
  expect head_of(tab, :kofi) == (790, 470)

  choose(tab, Cue { fruitcake: :dot })
  expect tab.texts(css(".holder")) == ["nobody", "Dot", "nobody"]
  tab.click("Clear Fruitcake")
  expect tab.texts(css(".holder")) == ["nobody", "pick a singer", "nobody"]
  expect head_of(tab, :dot) == (950, 390)
}

test "Enter and Space each pick the singer who has the focus" {
  tab = open_muted()
  tab.press_in(role(:button, "Kofi"), "enter")
  expect head_of(tab, :kofi) == (790, 350)
  tab.press("space")
  expect head_of(tab, :kofi) == (790, 470)
}

test "a singer keeps their job if the key that gave it is held" {
  tab = open_muted()
  tab.focus(role(:button, "Kofi"))
  tab.key_down("enter")
  tab.key_repeat("enter")
  tab.key_up("enter")
  expect tab.texts(css(".holder")) == ["Kofi", "nobody", "nobody"]
}

test "nobody can be moved during a verse, and the next starts where it left them" {
  tab = open_muted()
  conduct(tab, [Cue { solo: :kofi }])
  expect tab.texts(css(".lyrics")) == ["The goose came down at midwinter and breathed upon us all."]
  pick(tab, :dot)
  expect tab.count(css("[data-singer=dot] .prop")) == 0

  tab.click("On to verse 2")
  expect head_of(tab, :kofi) == (790, 350) and head_of(tab, :dot) == (950, 390)
  expect tab.texts(css(".holder")) == ["pick a singer", "nobody", "nobody"]
  expect tab.texts(css(".effect"))[2] == "← left 3"
  expect tab.is_visible(role(:img, "The draught blows leftward"))
}

test "a double click on the baton is one beat" {
  tab = open_muted()
  tab.double_click(css("#baton"))
  expect tab.texts(css("#baton")) == ["On to verse 2"]
  tab.double_click(css("#baton"))
  expect tab.texts(css("#baton")) == ["Sing verse 2"]
}
