// Any line may be told at any party, so none may take for granted what another one denies.
import ../rules/landing { Place }

fn lines_of_the_night() -> List<Text> {
  Singer.all.flat_map(it => [Text(night_of(it, true)), Text(night_of(it, false))])
    + Place.all.map(it => Text(places.words(it)))
    + [Text(basses_in_rafters), Text(farewell(true)), Text(farewell(false))]
}

fn epilogues() -> List<Text> { Rift.all.map(it => Text(epilogue(it))) }

fn mentions(line: Str, phrases: [Text]) -> Bool { phrases.any(it => line.contains(it)) }

const elsewhere: List<Text> = [
  "home", "away", "outside", "address", "car park", "vicarage", "surgery", "the pub",
  "letter there",
]

const some_other_day: List<Text> = ["Within the week", "in January"]

test "nobody leaves the hall that night, in case it's snowed in" {
  expect lines_of_the_night().filter(it => mentions(it, elsewhere)) == []
  expect epilogues().filter(it => mentions(it, elsewhere) and not mentions(it, some_other_day))
    == []
}

test "what a near miss makes use of is in no other line of the night" {
  props: List<Text> = [" hat", " goat", " cold tea", " coat", " clock", " leek"]
  expect props.all(prop => NearMiss.all.any(it => so_nearly(it).contains(prop)))
  expect lines_of_the_night().filter(it => mentions(it, props)) == []
}
