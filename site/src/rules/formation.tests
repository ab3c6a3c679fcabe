import ./cast { old_friends }

fn pitches(formation: Formation) -> List<Int> {
  Singer.all.map(singer => Int(formation.spot(singer).pitch))
}

// The singers' initials, from left to right.
fn initials(formation: Formation) -> Text {
  Singer.all.sorted_by(singer => formation.spot(singer).column).map(it => it.label[..1]).join("")
}

test "Barnaby begins level with Iris, but too far off to speak to her" {
  start = Formation()
  expect start.spot(:barnaby).pitch == start.spot(:iris).pitch
  expect not start.can_talk(:barnaby, :iris)
  expect start.neighbours(:otto) == [:iris, :gus]
}

test "the solo lifts and the fruitcake sinks, and each tugs a friend one step" {
  moved = Formation().moved(Cue { solo: :felix, fruitcake: :otto }, old_friends, :rightward)
  expect pitches(moved) == [4, 9, 5, 4, 9, 4, 5, 9, 2, 9, 4, 10]
  expect initials(moved) == "CBNFIMOGKPDW"
}

test "friends who pull opposite ways hold each other back" {
  moved = Formation().moved(Cue { solo: :noor, fruitcake: :maud }, old_friends, :rightward)
  expect (moved.spot(:noor).pitch, moved.spot(:maud).pitch) == (7, 2)
}

test "the ceiling and the floor stop a singer" {
  moved = Formation().moved(Cue { solo: :gus, fruitcake: :felix }, old_friends, :rightward)
  expect pitches(moved) == [2, 9, 5, 0, 9, 4, 9, 12, 2, 9, 4, 10]
}

fn order_after(drifter: Singer, draught: Draught) -> Text {
  initials(Formation().moved(Cue { let_go: drifter }, old_friends, draught))
}

test order_after {
  :barnaby, :rightward  => "CNFIBMOGKPDW"
  :otto, :leftward      => "CBNOFIMGKPDW"
  :barnaby, :leftward   => "BCNFIMOGKPDW"
  :pip, :rightward      => "CBNFIMOGKDWP"
  :winifred, :rightward => "CBNFIMOGKPDW"
}

test "a huddle takes in the neighbours of neighbours" {
  huddles = Formation().huddles()
  expect huddles.size == 8
  expect huddles.filter(it => it.size > 1) == [[:iris, :otto, :gus, :pip, :winifred]]
}

test "the huddles are just the groups that the dotted lines join" (cues: [(Cue, Draught); 5]) {
  var formation = Formation()
  for (cue, draught) in cues { formation = formation.moved(cue, old_friends, draught) }

  // Everyone starts in a group of their own, and each dotted line merges two groups.
  var groups = Singer.all.map(singer => Int(singer))
  for one in Singer.all {
    for other in formation.neighbours(one) {
      (kept, merged) = (groups[Int(one)], groups[Int(other)])
      groups = groups.map(group => if group == merged { kept } else { group })
    }
  }

  from_left = Singer.all.sorted_by(singer => formation.spot(singer).column)
  huddles = formation.huddles()
  expect huddles.size == Set.of(groups).size
  for group in groups {
    expect huddles.has(from_left.filter(it => groups[Int(it)] == group))
  }
}
