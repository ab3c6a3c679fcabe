// The page's state. The cues are all that's kept of an evening, and the rest is played from them.
import json { Json }
import storage
import ./music/score
import ./music/voices
import ./rules/cast { Singer }
import ./rules/chord { Chord }
import ./rules/cue { Cue, Job }
import ./rules/ending { Ending, ending_on }
import ./rules/evening { Evening, perform, verse_count }
import ./rules/prompter { Advice, advise }
import ./rules/rifts { Rift }
import ./rules/standing { useful_news }
import ./scrapbook

// The conductor chooses a cue and then listens to the verse, five times over.
pub type Stage = choosing | listening | party

data SavedEvening { cues: List<Cue> = [] } where cues.size <= verse_count
SavedEvening is Json

// This is only read as the page opens, so another tab can't move the choir in this one. But a
// reload takes up whichever evening was saved last.
live saved = storage.slot("evening", SavedEvening {})

var cues = @saved.value.cues
var is_listening = false

// The cue that's being chosen, or whose verse is being listened to.
pub var draft = Cue {}

// The job that the next singer to be picked will get.
pub var job_in_hand = Job.solo

// The rift that's open in the programme.
pub var followed: Rift? = :duet

// What the prompter has said while this verse is being chosen: of each rift, and of the latest
// chord to be asked for.
pub var advice = Map<Rift, Advice>()
pub var chord_advice: (Chord, Ending?)? = none

pub live tonight = perform(@cues)

pub live stage: Stage = if @is_listening {
  :listening
} else if @tonight.is_over() {
  :party
} else {
  :choosing
}

// The evening as far as the verse on the slate. While the conductor chooses, that verse is sung in
// advance, so what the slate promises is just what will happen.
pub live outlook: Evening = if @stage == :choosing { perform(@cues + [@draft]) } else { @tonight }
pub live verse = @outlook.verses_sung() - 1

// The evening as that verse began, which decides the ties that tug and the news that's at stake.
pub live before_verse = perform(@cues[..@verse])

// Old news goes on being whispered, but drawing it all would bury the choir.
pub live chalked_news = useful_news(@tonight)

// The rift whose singers and news stand out on the slate.
pub live spotlit = if @stage == :choosing { @followed } else { none }

pub fn take_up(job: Job) { @job_in_hand = job }

pub fn follow(rift: Rift) {
  @followed = if @followed == rift { none } else { rift }
}

pub fn toggle(job: Job, singer: Singer) {
  if @stage != :choosing { return }
  @draft = @draft.toggled(job, singer)
  voices.play(score.squeak(@outlook.formation().spot(singer).pitch))
}

pub fn ask_about(rift: Rift) { @advice[rift] = advise(rift, @tonight) }

pub fn ask_for(chord: Chord) { @chord_advice = (chord, ending_on(chord, @tonight)) }

pub fn chalk_in(cue: Cue) { @draft = cue }

pub fn sing() {
  if @stage != :choosing { return }
  @cues.push(@draft)
  @is_listening = true
  forget_answers()
  save()
  scrapbook.remember(@tonight)
  voices.play(score.verse(@tonight.formation()))
}

pub fn go_on() {
  if @followed is some(rift) and @tonight.is_mended(rift) { @followed = none }
  stop_listening(Cue {})
  if @stage == :party { voices.play(score.last_chord(@tonight.formation())) }
}

pub fn start_over() {
  @cues = []
  forget_answers()
  stop_listening(Cue {})
  save()
}

// Unsings the latest verse, and leaves its cue ready to be changed.
pub fn go_back() {
  latest = @cues.pop() else return
  forget_answers()
  stop_listening(latest)
  save()
}

fn stop_listening(next_draft: Cue) {
  @draft = next_draft
  @is_listening = false
  voices.hush()
}

fn forget_answers() {
  @advice.clear()
  @chord_advice = none
}

fn save() { @saved.set(SavedEvening { cues: @cues }) }
