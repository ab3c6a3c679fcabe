import ./cue { Cue }
import ./evening { perform }
import ./model { played }
import ./rehearsals

fn missed(cues: [Cue]) -> List<Rift> { near_misses(perform(cues)).map(it => it.rift) }

test "Otto and Winifred end in one huddle, out of earshot, and gossip has told her" {
  evening = perform([Cue {}; 5])
  expect not evening.formation().can_talk(:otto, :winifred)
  expect evening.whisper_to(:winifred, :knot)?.teller == :pip
  expect near_misses(evening) == [:knot]
}

test "Barnaby's near miss needs no news, and Iris needn't have had his" {
  cues = [Cue {}, Cue {}, Cue {}, Cue { solo: :noor }, Cue {}]
  expect not perform(cues).knows(:iris, :sorry) and missed(cues).has(:duet)
}

test "nobody but Barnaby has a near miss before the news has reached them" {
  (rift, cues) = each(rehearsals.unheard)
  expect played(cues).land_together(rift) and not played(cues).mended.has(rift)
  expect not missed(cues).has(rift)
}

test "neither a mended rift nor a proposal is a near miss, though all twelve end in one huddle" {
  expect perform(rehearsals.seven_mended).formation().huddles().size == 1
  expect missed(rehearsals.seven_mended) == []
}

test "any evening's near misses agree with the plain model" (cues: [Cue; 5]) {
  expect missed(cues) == played(cues).near_misses()
}

test "near misses agree with the plain model, one job away from any eventful evening" {
  set_time_limit(120s)
  var seen = Set<Rift>()
  for cues in rehearsals.one_job_from_eventful() {
    found = missed(cues)
    expect found == played(cues).near_misses()
    for rift in found { seen.add(rift) }
  }

  expect seen.size == 7
}
