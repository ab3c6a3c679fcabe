import ./cast { old_friends }
import ./cue { Cue }

fn told(whispers: [Whisper]) -> List<Text> {
  whispers.map(it => "{it.teller.label} tells {it.listener.label}")
}

fn after(cue: Cue) -> Formation { Formation().moved(cue, old_friends, :rightward) }

test "a secret makes one hop in a verse, and nobody is told twice" {
  first = spread(0, Formation(), [:knot], [])
  expect told(first) == ["Otto tells Iris", "Otto tells Gus"]
  expect knows(first, :gus, :knot) and not knows(first, :pip, :knot)
  expect told(spread(1, Formation(), [:knot], first)) == ["Gus tells Pip"]
}

test "a recipe is told only to cooks" {
  formation = after(Cue { let_go: :cedric })
  expect formation.neighbours(:cedric) == [:felix, :maud]
  expect told(spread(0, formation, [:tea], [])) == ["Cedric tells Maud"]
}

test "an apology is made only to the one who is owed it" {
  formation = after(Cue { let_go: :barnaby })
  expect formation.neighbours(:barnaby) == [:iris, :otto]
  expect told(spread(0, formation, [:sorry], [])) == ["Barnaby tells Iris"]
}

test "the source of a secret speaks before anyone who would repeat it" {
  earlier = spread(0, Formation(), [:knot], [])
  formation = after(Cue { solo: :maud })
  expect formation.can_talk(:iris, :maud)
  expect told(spread(1, formation, [:knot], earlier)) == ["Otto tells Maud", "Gus tells Pip"]
}
