// One performance of the carol: how the choir hung in each verse, what was whispered, and who made
// it up. The claims on Evening are the game's rules, so they hold however it was reached.
import ./cast { Singer, Tie, old_friends }
import ./cue { Cue }
import ./formation { Draught, Formation }
import ./gossip { Whisper, can_hear, has_one_teller_each, knows, spread }
import ./news { News }
import ./rifts { Rift }

pub const verse_count = 5

pub data Mending { verse: Int, rift: Rift }

pub type Evening {
  pub readonly formations: List<Formation>,
  pub readonly whispers: List<Whisper>,
  pub readonly mendings: List<Mending>,
}
  claim @formations.size <= verse_count
  // The ties stay few, which tells a proof that any cue can be previewed.
  claim @mendings.size <= 9 * @formations.size
  // Whoever whispered was in earshot, and had the news before that verse began.
  claim every it in @whispers {
    were_near(@formations, it.verse, it.teller, it.listener)
      and had_heard(@whispers, it.verse - 1, it.teller, it.news)
  }
  // Whoever was told something may be told it, and hadn't had it in an earlier verse.
  claim every it in @whispers {
    it.news.is_for(it.listener) and not had_heard(@whispers, it.verse - 1, it.listener, it.news)
  }
  // Nobody had the same news from two people.
  claim has_one_teller_each(@whispers)
  // News that waits for a reconciliation was only whispered in the verses after it.
  claim every it in @whispers { has_waited(@mendings, it) }
  // Whoever made it up was in earshot, and had heard the news that moved them to.
  claim every it in @mendings {
    were_near(@formations, it.verse, it.rift.hearer, it.rift.other)
      and was_informed(@whispers, it.verse, it.rift)
  }
  // Whoever met with their news made it up, unless Noor was spoken for.
  claim every verse in 0..@formations.size {
    every rift: Rift {
      if @formations[verse].can_talk(rift.hearer, rift.other)
          and was_informed(@whispers, verse, rift) {
        is_settled(@mendings, rift)
      }
    }
  }
  // Noor never accepts both proposals.
  claim not has_both_proposals(@mendings)
  // No rift is mended twice.
  claim is_each_mended_once(@mendings)
  // Nothing that's been sung, whispered or mended is ever taken back.
  claim every method { @carries_on_from(old self) }

// Whether this evening begins with all that happened in the earlier one, and backdates no
// reconciliation into its verses.
pub spec fn Evening.carries_on_from(self, earlier: Evening) -> Bool {
  begins_with(@formations, earlier.formations)
    and begins_with(@whispers, earlier.whispers)
    and begins_with(@mendings, earlier.mendings)
    and every it in @mendings {
      earlier.mendings.has(it) or it.verse >= earlier.formations.size
    }
}

spec fn begins_with<T: Equal>(items: [T], start: [T]) -> Bool {
  start.size <= items.size and items[..start.size] == start
}

spec fn is_each_mended_once(mendings: [Mending]) -> Bool {
  every later in 0..mendings.size {
    every earlier in 0..later { mendings[earlier].rift != mendings[later].rift }
  }
}

spec fn were_near(formations: [Formation], verse: Int, a: Singer, b: Singer) -> Bool {
  0 <= verse < formations.size and formations[verse].can_talk(a, b)
}

// Whether the singer had the news by the end of this verse.
spec fn had_heard(whispers: [Whisper], verse: Int, singer: Singer, news: News) -> Bool {
  singer == news.source or any it in whispers {
    it.listener == singer and it.news == news and it.verse <= verse
  }
}

spec fn has_waited(mendings: [Mending], whisper: Whisper) -> Bool {
  every rift: Rift {
    if rift.news == whisper.news and rift.follows is some(first) {
      was_mended_before(mendings, whisper.verse, first)
    }
  }
}

pub spec fn was_mended_before(mendings: [Mending], verse: Int, rift: Rift) -> Bool {
  any it in mendings { it.rift == rift and it.verse < verse }
}

spec fn was_informed(whispers: [Whisper], verse: Int, rift: Rift) -> Bool {
  had_heard(whispers, verse, rift.hearer, rift.news)
    and (rift.need != :both or had_heard(whispers, verse, rift.other, rift.news))
    and (rift.need != :first_hand or had_it_from_source(whispers, verse, rift.hearer, rift.news))
}

spec fn had_it_from_source(whispers: [Whisper], verse: Int, singer: Singer, news: News) -> Bool {
  any it in whispers {
    it.listener == singer and it.news == news and it.verse <= verse and it.teller == news.source
  }
}

// This names the two of them, so that it can't be undone by a slip in the table of rifts.
pub proof fn otto_is_forgiven_only_if_he_owns_up(evening: Evening) {
  require evening.is_mended(:knot)

  claim any it in evening.whispers { it.news == :knot and it.listener == :winifred }
  claim every it in evening.whispers {
    if it.news == :knot and it.listener == :winifred { it.teller == :otto }
  }
}

// This doesn't call `is_for`, which the claim on Evening shares with the code.
pub proof fn news_stays_with_those_it_is_for(evening: Evening) {
  claim every it in evening.whispers {
    match it.news.kind {
      :secret => true
      :recipe => it.teller.is_cook and it.listener.is_cook
      :apology(to) | :proposal(to) => it.teller == it.news.source and it.listener == to
    }
  }
}

pub proof fn a_rift_is_mended_only_after_its_forerunner(evening: Evening) {
  claim every it in evening.mendings {
    if it.rift.follows is some(first) { was_mended_before(evening.mendings, it.verse, first) }
  }
}

pub proof fn no_evening_mends_everything(evening: Evening) {
  claim any rift: Rift { not evening.is_mended(rift) }

  // At least one of Noor's suitors goes without.
  prove not evening.is_mended(:wedding) or not evening.is_mended(:voyage)
}

pub fn Evening.new() -> Evening { Evening { formations: [], whispers: [], mendings: [] } }

pub fn perform(cues: [Cue]) -> Evening {
  require cues.size <= verse_count
  claim never panics

  var evening = Evening()
  for cue in cues { evening = evening.after(cue) }
  evening
}

// The page keeps only the cues, and performs them afresh whenever one is added.
pub proof fn another_cue_changes_nothing_earlier(cues: [Cue]) {
  require 1 <= cues.size <= verse_count

  claim perform(cues).carries_on_from(perform(cues[..cues.size - 1]))
}

// The latest verse moves the choir just as its cue says, and so in turn did all the others.
pub proof fn each_cue_is_obeyed(cues: [Cue]) {
  require 1 <= cues.size <= verse_count

  spec earlier = perform(cues[..cues.size - 1])
  claim perform(cues).formations == earlier.formations + [earlier.preview(cues[cues.size - 1])]
}

// So what the prompter tries out with `after` is just what the page will perform.
pub proof fn performing_another_cue_is_singing_it(cues: [Cue]) {
  require 1 <= cues.size <= verse_count

  spec earlier = cues[..cues.size - 1]
  claim perform(cues) == perform(earlier).after(cues[cues.size - 1])

  // The two performances agree verse by verse.
  prove every sung in 0..cues.size {
    perform.given(cues).after(sung).evening == perform.given(earlier).after(sung).evening
  }
}

// The hall's two doors are opened in turn.
pub fn draught_in(verse: Int) -> Draught {
  if verse % 2 == 0 { :rightward } else { :leftward }
}

pub fn Evening.verses_sung(self) -> Int { @formations.size }

pub fn Evening.verses_left(self) -> Int { verse_count - @verses_sung() }

pub fn Evening.is_over(self) -> Bool { @verses_sung() == verse_count }

pub fn Evening.formation(self) -> Formation { @formations.last() else Formation() }

pub fn Evening.knows(self, singer: Singer, news: News) -> Bool { knows(@whispers, singer, news) }

// How the news reached this singer, unless it hasn't or they're its source.
pub fn Evening.whisper_to(self, singer: Singer, news: News) -> Whisper? {
  @whispers.first_where(it => it.listener == singer and it.news == news)
}

pub fn Evening.whispers_in(self, verse: Int) -> List<Whisper> {
  @whispers.filter(it => it.verse == verse)
}

pub fn Evening.mended_in(self, verse: Int) -> List<Rift> {
  @mendings.filter(it => it.verse == verse).map(it => it.rift)
}

pub fn Evening.is_mended(self, rift: Rift) -> Bool { is_among(@mendings, rift) }

// Whether the source of the rift's news is ready to tell it.
fn Evening.is_open(self, rift: Rift) -> Bool {
  first = rift.follows else return true
  @is_mended(first)
}

pub fn Evening.topics(self) -> List<News> {
  // All the news goes round, apart from what's still waiting for its reconciliation.
  claim every rift: Rift {
    result.has(rift.news) == not (rift.follows is some(first) and not @is_mended(first))
  }

  Rift.all.filter(rift => @is_open(rift)).map(rift => rift.news)
}

pub fn Evening.ties(self) -> List<Tie> {
  // Two singers are tied just if they came as friends, or have made it up tonight.
  claim every tie: Tie {
    result.has(tie)
      == (old_friends.has(tie)
        or any it in @mendings { tie.one == it.rift.hearer and tie.other == it.rift.other })
  }

  old_friends + @mendings.map(it => it.rift.tie())
}

// Where this cue would leave the choir. It's what the slate shows while the conductor decides.
pub fn Evening.preview(self, cue: Cue) -> Formation {
  // Each verse starts where the last one ended, and the first, third and fifth blow to the right.
  spec start = if @formations.is_empty() { Formation() } else { @formations[@formations.size - 1] }
  spec draught = if @formations.size is 0 | 2 | 4 { Draught.rightward } else { Draught.leftward }
  claim result == start.moved(cue, @ties(), draught)

  @formation().moved(cue, @ties(), draught_in(@verses_sung()))
}

// In each verse the choir moves, then whispers, and then makes it up.
pub fn Evening.sing(edit self, cue: Cue) {
  require not @is_over()

  // The verse is sung where the slate showed it.
  spec shown = (old self).preview(cue)
  claim @formations == old @formations + [shown]

  // Everyone in earshot of news that they may be told hears it.
  claim every news in (old self).topics() {
    every listener: Singer {
      if can_hear(listener, news, shown, old @whispers) { @knows(listener, news) }
    }
  }

  // A pair who are in earshot and have their news make it up, unless Noor is spoken for.
  claim every rift: Rift {
    if is_ripe(rift, shown, @whispers) { is_settled(@mendings, rift) }
  }

  verse = @verses_sung()
  formation = @preview(cue)
  @whispers += spread(verse, formation, @topics(), @whispers)
  prove every it in @mendings { was_informed(@whispers, it.verse, it.rift) }
  reconcile(edit @mendings, verse, formation, @whispers)
  @formations.push(formation)
}

// How the evening would stand if this cue were sung next.
pub fn Evening.after(self, cue: Cue) -> Evening {
  require not @is_over()
  claim never panics
  claim result.formations == @formations + [@preview(cue)] and result.carries_on_from(self)
  claim result.verses_sung() == @verses_sung() + 1
  claim every it in result.whispers { @whispers.has(it) or it.verse == @verses_sung() }

  var later = copy self
  later.sing(cue)
  later
}

// If both proposals reach Noor at once, the postman's is delivered first, as it's listed first.
fn reconcile(edit mendings: List<Mending>, verse: Int, formation: Formation, whispers: [Whisper]) {
  proved require every it in whispers { it.verse <= verse }
  proved require not has_both_proposals(mendings) and is_each_mended_once(mendings)
  claim not has_both_proposals(mendings) and is_each_mended_once(mendings)
  claim begins_with(mendings, old mendings) and mendings.size <= (old mendings).size + 9
  claim every it in mendings {
    (old mendings).has(it)
      or (it.verse == verse
        and formation.can_talk(it.rift.hearer, it.rift.other)
        and was_informed(whispers, it.verse, it.rift))
  }

  claim every rift: Rift {
    if is_ripe(rift, formation, whispers) { is_settled(mendings, rift) }
  }

  for at, rift in Rift.all {
    invariant every it in Rift.all[..at] {
      if is_ripe(it, formation, whispers) { is_settled(mendings, it) }
    }

    if is_ripe(rift, formation, whispers) and not is_settled(mendings, rift) {
      mendings.push(Mending { verse, rift })
    }
  }
}

spec fn has_both_proposals(mendings: [Mending]) -> Bool {
  is_among(mendings, :wedding) and is_among(mendings, :voyage)
}

fn is_ripe(rift: Rift, formation: Formation, whispers: [Whisper]) -> Bool {
  formation.can_talk(rift.hearer, rift.other) and rift.is_informed(whispers)
}

fn is_settled(mendings: [Mending], rift: Rift) -> Bool {
  mendings.any(it => it.rift == rift or it.rift == rift.rival())
}

fn is_among(mendings: [Mending], rift: Rift) -> Bool { mendings.any(it => it.rift == rift) }
