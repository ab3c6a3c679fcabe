// The game written a second time, with a queue of singers and a set of who knows what. It takes
// only names from the real rules, and none of their tables or functions, so a slip there shows
// here.
import ./cast { Singer }
import ./cue { Cue }
import ./news { News }
import ./rifts { Rift }

// From left to right, with their pitches.
const opening: List<(Singer, Int)> = [
  (:cedric, 3), (:barnaby, 9), (:noor, 5), (:felix, 1), (:iris, 9), (:maud, 4),
  (:otto, 8), (:gus, 10), (:kofi, 2), (:pip, 9), (:dot, 4), (:winifred, 10),
]

const sources: List<(Singer, News)> = [
  (:barnaby, :sorry), (:barnaby, :wassail), (:cedric, :tea), (:felix, :ring), (:gus, :leeks),
  (:kofi, :boat), (:noor, :goat), (:otto, :knot), (:winifred, :clock),
]

table may_hear(news: News, listener: Singer) -> Bool {
  :knot or :goat or :clock or :leeks | _     => true
  :tea or :wassail                   | :barnaby or :cedric or :dot or :kofi or :maud or :otto => true
  :sorry                             | :iris => true
  :ring or :boat                     | :noor => true
  _                                  | _     => false
}

table pair_in(rift: Rift) -> (Singer, Singer) {
  :duet      => (:barnaby, :iris)
  :knot      => (:otto, :winifred)
  :marrow    => (:cedric, :gus)
  :fruitcake => (:dot, :maud)
  :punch     => (:dot, :kofi)
  :letter    => (:felix, :pip)
  :rota      => (:iris, :maud)
  :wedding   => (:felix, :noor)
  :voyage    => (:kofi, :noor)
}

pub data Model {
  verses_sung: Int = 0,
  order: List<Singer> = opening.map(it => it.0),
  pitches: Map<Singer, Int> = Map.of(opening, it => it),
  known: Set<(Singer, News)> = Set.of(sources),
  friends: List<(Singer, Singer)> = [(:otto, :gus), (:cedric, :felix), (:noor, :maud)],
  mended: List<Rift> = [],
}

pub fn Model.sing(edit self, cue: Cue) {
  @move(cue, [3, -3, 3, -3, 3][@verses_sung])
  before = copy self
  for (teller, news) in before.known {
    if before.is_held_back(news) { continue }
    for listener in before.order {
      if may_hear(news, listener) and not @knows(listener, news) and @are_near(teller, listener) {
        @known.add((listener, news))
      }
    }
  }

  for rift in Rift.all {
    (a, b) = pair_in(rift)
    if not @mended.has(rift) and @are_near(a, b) and @is_willing(rift, before) {
      @mended.push(rift)
      @friends.push((a, b))
    }
  }

  @verses_sung += 1
}

pub fn Model.knows(self, singer: Singer, news: News) -> Bool { @known.has((singer, news)) }

pub fn Model.column(self, singer: Singer) -> Int {
  @order.find(singer) else panic("a singer is lost")
}

fn Model.are_near(self, a: Singer, b: Singer) -> Bool {
  across = F64(80 * (@column(a) - @column(b)))
  down = F64(40 * (@pitches[a] - @pitches[b]))
  a != b and (across * across + down * down).sqrt() <= 172.0
}

fn Model.shift(edit self, singer: Singer, direction: Int) {
  @pitches[singer] += 3 * direction
  for (a, b) in @friends {
    if a == singer { @pitches[b] += direction }
    if b == singer { @pitches[a] += direction }
  }
}

fn Model.move(edit self, cue: Cue, drift: Int) {
  if cue.solo is some(singer) { @shift(singer, 1) }
  if cue.fruitcake is some(singer) { @shift(singer, -1) }
  for singer in Singer.all { @pitches[singer] = @pitches[singer].clamp(0, 12) }
  if cue.let_go is some(singer) {
    from = @column(singer)
    @order.remove(from)
    @order.insert((from + drift).clamp(0, 11), singer)
  }
}

fn Model.is_held_back(self, news: News) -> Bool {
  match news {
    :wassail => not @mended.has(:duet)
    :clock => not @mended.has(:knot)
    :leeks => not @mended.has(:marrow)
    :ring => not @mended.has(:letter)
    :boat => not @mended.has(:punch)
    :sorry | :knot | :goat | :tea => false
  }
}

// Whether the pair would make it up if they met, after the whispers that followed `before`.
fn Model.is_willing(self, rift: Rift, before: Model) -> Bool {
  match rift {
    :duet => @knows(:iris, :sorry)
    :knot => @knows(:winifred, :knot) and not before.knows(:winifred, :knot)
    :marrow => @knows(:gus, :goat)
    :fruitcake => @knows(:maud, :tea) and @knows(:dot, :tea)
    :punch => @knows(:kofi, :wassail)
    :letter => @knows(:pip, :clock)
    :rota => @knows(:maud, :leeks)
    :wedding => @knows(:noor, :ring) and not before.knows(:noor, :boat)
    :voyage => @knows(:noor, :boat) and not @knows(:noor, :ring)
  }
}
