// The prompter's other job, which is to find the best last verse that ends on a given chord.
import ./chord { Chord, chord_of }
import ./cue { Cue, all_cues }
import ./evening { Evening, verse_count }

// A cue for the last verse, and how many rifts the whole evening will then have mended.
pub data Ending { cue: Cue, mended: Int }

pub fn ending_on(chord: Chord, evening: Evening) -> Ending? {
  require evening.verses_sung() == verse_count - 1

  // The jobs end on the chord, with as many mended as it says.
  claim if result is some(it) {
    ends_on(chord, evening, it.cue) and it.mended == evening.after(it.cue).mendings.size
  }

  // If any jobs end on the chord, these mend more, or else as many with no more jobs.
  claim every cue: Cue {
    if ends_on(chord, evening, cue) { is_no_worse(result, evening, cue) }
  }

  var best: Ending? = none
  cues = all_cues()
  for at, cue in cues {
    invariant every it in cues[..at] {
      if ends_on(chord, evening, it) { is_no_worse(best, evening, it) }
    }

    if chord_of(evening.preview(cue)) != chord { continue }
    ending = Ending { cue, mended: evening.after(cue).mendings.size }
    if best is some(rival) and not ending.beats(rival) { continue }
    best = ending
  }

  best
}

spec fn ends_on(chord: Chord, evening: Evening, cue: Cue) -> Bool {
  not evening.is_over()
    and evening.after(cue) returns _
    and chord_of(evening.after(cue).formation()) == chord
}

spec fn is_no_worse(ending: Ending?, evening: Evening, cue: Cue) -> Bool {
  mended = evening.after(cue).mendings.size
  ending is some(it)
    and (it.mended > mended or (it.mended == mended and it.cue.job_count() <= cue.job_count()))
}

fn Ending.beats(self, rival: Ending) -> Bool {
  @mended > rival.mended or (@mended == rival.mended and @cue.job_count() < rival.cue.job_count())
}
