import ./cue { Cue }
import ./evening { perform }
import ./model { played }

// From the floor to the ceiling, the place of the first landing at each height.
const usual: List<Place> = [
  :laps, :laps, :mince_pies, :mince_pies, :piano, :piano, :tree, :tree,
  :paper_chains, :paper_chains, :paper_chains, :ladder, :ladder,
]

test "the first landing at a height has its usual place, and the rest have others as high" (
  cues: [Cue; 5],
) {
  plain = played(cues)
  var taken = List<Place>()
  for landing in landings(perform(cues).formation()) {
    wanted = usual[landing.huddle.sum(it => plain.pitches[it]) / landing.huddle.size]
    expect landing.place == wanted or taken.has(wanted)
    expect landing.place.tier == wanted.tier and not taken.has(landing.place)
    taken.push(landing.place)
  }
}
