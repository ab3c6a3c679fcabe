// The game written a second time, with a queue of singers and a set of who knows what. It takes
// only names from the real rules, and none of their tables or functions, so a slip there shows
// here.
import ./cast { Singer }
import ./cue { Cue }
import ./news { News }
import ./rifts { Rift }

// From left to right, with their pitches.
const opening: List<(Singer, Int)> = [
  (:cedric, 3), (:barnaby, 9), (:noor, 5), (:felix, 1), (:iris, 9), (:maud, 4),
  (:otto, 8), (:gus, 10), (:kofi, 2), (:pip, 9), (:dot, 4), (:winifred, 10),
]

const sources: List<(Singer, News)> = [
  (:barnaby, :sorry), (:barnaby, :wassail), (:cedric, :tea), (:felix, :ring), (:gus, :leeks),
  (:kofi, :boat), (:noor, :goat), (:otto, :knot), (:winifred, :clock),
]

table may_hear(news: News, listener: Singer) -> Bool {
  :knot or :goat or :clock or :leeks | _     => true
  :tea or :wassail                   | :barnaby or :cedric or :dot or :kofi or :maud or :otto => true
  :sorry                             | :iris => true
  :ring or :boat                     | :noor => true
  _                                  | _     => false
}

pub table pair_in(rift: Rift) -> (Singer, Singer) {
  :duet      => (:barnaby, :iris)
  :knot      => (:otto, :winifred)
  :marrow    => (:cedric, :gus)
  :fruitcake => (:dot, :maud)
  :punch     => (:dot, :kofi)
  :letter    => (:felix, :pip)
  :rota      => (:iris, :maud)
  :wedding   => (:felix, :noor)
  :voyage    => (:kofi, :noor)
}

// A rift's news, and who has to hear it.
table errand(rift: Rift) -> (News, List<Singer>) {
  :duet      => (:sorry, [:iris])
  :knot      => (:knot, [:winifred])
  :marrow    => (:goat, [:gus])
  :fruitcake => (:tea, [:maud, :dot])
  :punch     => (:wassail, [:kofi])
  :letter    => (:clock, [:pip])
  :rota      => (:leeks, [:maud])
  :wedding   => (:ring, [:noor])
  :voyage    => (:boat, [:noor])
}

pub table forerunner(rift: Rift) -> Rift? {
  :punch   => :duet
  :letter  => :knot
  :rota    => :marrow
  :wedding => :letter
  :voyage  => :punch
  else     => none
}

pub data Model {
  verses_sung: Int = 0,
  order: List<Singer> = opening.map(it => it.0),
  pitches: Map<Singer, Int> = Map.of(opening, it => it),
  known: Set<(Singer, News)> = Set.of(sources),
  friends: List<(Singer, Singer)> = [(:otto, :gus), (:cedric, :felix), (:noor, :maud)],
  mended: List<Rift> = [],
  // Who told Winifred about the knot, if it wasn't Otto.
  telltale: Singer? = none,
}

pub fn played(cues: [Cue]) -> Model {
  var plain = Model {}
  for cue in cues { plain.sing(cue) }
  plain
}

pub fn jobs_in(cues: [Cue]) -> Int {
  cues.flat_map(cue => [cue.solo, cue.fruitcake, cue.let_go]).count(it => it is not none)
}

pub fn Model.sing(edit self, cue: Cue) {
  @move(cue, [3, -3, 3, -3, 3][@verses_sung])
  before = copy self
  for (teller, news) in before.known {
    if before.is_held_back(news) { continue }
    for listener in before.order {
      if may_hear(news, listener) and not @knows(listener, news) and @are_near(teller, listener) {
        @known.add((listener, news))
      }
    }
  }

  for rift in Rift.all {
    (a, b) = pair_in(rift)
    if not @mended.has(rift) and @are_near(a, b) and @is_willing(rift, before) {
      @mended.push(rift)
      @friends.push((a, b))
    }
  }

  if @knows(:winifred, :knot) and not before.knows(:winifred, :knot) and not @mended.has(:knot) {
    @telltale = Singer.all.first_where(it => before.knows(it, :knot) and @are_near(it, :winifred))
  }

  @verses_sung += 1
}

pub fn Model.knows(self, singer: Singer, news: News) -> Bool { @known.has((singer, news)) }

pub fn Model.column(self, singer: Singer) -> Int {
  @order.find(singer) else panic("a singer is lost")
}

fn Model.are_near(self, a: Singer, b: Singer) -> Bool {
  across = F64(80 * (@column(a) - @column(b)))
  down = F64(40 * (@pitches[a] - @pitches[b]))
  a != b and (across * across + down * down).sqrt() <= 172.0
}

fn Model.shift(edit self, singer: Singer, direction: Int) {
  @pitches[singer] += 3 * direction
  for (a, b) in @friends {
    if a == singer { @pitches[b] += direction }
    if b == singer { @pitches[a] += direction }
  }
}

fn Model.move(edit self, cue: Cue, drift: Int) {
  if cue.solo is some(singer) { @shift(singer, 1) }
  if cue.fruitcake is some(singer) { @shift(singer, -1) }
  for singer in Singer.all { @pitches[singer] = @pitches[singer].clamp(0, 12) }
  if cue.let_go is some(singer) {
    from = @column(singer)
    @order.remove(from)
    @order.insert((from + drift).clamp(0, 11), singer)
  }
}

fn Model.is_held_back(self, news: News) -> Bool {
  Rift.all.any(
    it => errand(it).0 == news and forerunner(it) is some(first) and not @mended.has(first)
  )
}

// Whether the pair would make it up if they met, after the whispers that followed `before`.
fn Model.is_willing(self, rift: Rift, before: Model) -> Bool {
  @uninformed(rift).is_empty() and match rift {
    :knot => not before.knows(:winifred, :knot)
    :wedding => not before.knows(:noor, :boat)
    :voyage => not @knows(:noor, :ring)
    else => true
  }
}

// Those who have still to hear the rift's news.
pub fn Model.uninformed(self, rift: Rift) -> List<Singer> {
  (news, hearers) = errand(rift)
  hearers.filter(it => not @knows(it, news))
}

pub fn Model.why_too_late(self, rift: Rift) -> Text? {
  match rift {
    :knot if @telltale is some(teller) => "Winifred heard it from {teller.label}."
    :wedding if @mended.has(:voyage) => "Noor has said yes to Kofi."
    :voyage if @mended.has(:wedding) => "Noor has said yes to Felix."
    _ if not @is_stranded(rift) and not @fits(rift) => "There aren't enough verses left."
    else => none
  }
}

pub fn Model.is_lost(self, rift: Rift) -> Bool {
  @why_too_late(rift) is not none or @is_stranded(rift)
}

fn Model.is_stranded(self, rift: Rift) -> Bool {
  forerunner(rift) is some(first) and @is_lost(first)
}

// Whether the rift would be mended if every verse that's left mended all that wasn't waiting.
fn Model.fits(self, rift: Rift) -> Bool {
  var done = copy @mended
  for _ in @verses_sung..5 {
    done = Rift.all.filter(it => forerunner(it).map(first => done.has(first)) else true)
  }

  done.has(rift)
}

// Who knows each piece of news that's going round and could still mend something, as of `then`.
pub fn Model.known_and_useful(self, then: Model) -> List<(Singer, News)> {
  Rift.all
    .filter(rift => not then.mended.has(rift) and not then.is_lost(rift))
    .map(rift => errand(rift).0)
    .filter(news => not then.is_held_back(news))
    .flat_map(news => Singer.all.filter(it => @knows(it, news)).map(it => (it, news)))
}

// The rifts under "So Nearly". Barnaby's is the only line in which nobody uses what they were told.
pub fn Model.near_misses(self) -> List<Rift> {
  programme: List<Rift> = [:duet, :knot, :marrow, :fruitcake, :punch, :letter, :rota]
  programme.filter(
    it => not @mended.has(it) and @land_together(it) and (it == :duet or @uninformed(it).is_empty())
  )
}

pub fn Model.land_together(self, rift: Rift) -> Bool {
  (one, other) = pair_in(rift)
  var huddle: List<Singer> = [one]
  for _ in @order {
    huddle = @order.filter(it => huddle.any(member => member == it or @are_near(member, it)))
  }

  huddle.has(other)
}
