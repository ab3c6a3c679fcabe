import ../rules/cue { Cue }

fn crossed(one: Singer, other: Singer, side: Side, formation: Formation) -> List<Singer> {
  curve = Slur { from: formation.spot(one), to: formation.spot(other), side }
  Singer.all.filter(it => curve.runs_through(formation.spot(it)))
}

test "on the opening slate, Noor is in the way of an arch from Cedric to Felix, from either end" {
  (one, other) = each((Singer.cedric, Singer.felix), (Singer.felix, Singer.cedric))
  expect crossed(one, other, :over, Formation()) == [:noor]
  expect crossed(one, other, :under, Formation()) == []
}

test "a tie arches again once the way is clear" {
  formation = Formation().moved(Cue { let_go: :noor }, [], :rightward)
  expect outline(Tie { one: :cedric, other: :felix }, formation)
    == "M150 406Q230 344 310 486Q230 335 150 406"
}
