import test_tabs { BoundingBox, BrowserTab, css }
import ../helpers { choose, conduct, head_of, hold_still_at, open_muted, place_of }
import ../rules/cue { Cue }
import ../rules/news { News }
import ../rules/rehearsals
import ../walk { Account, Step, Steps, VersesSung }

with test_tabs

test "the slate opens with twelve singers, three old friendships and four pairs in earshot" {
  tab = open_muted()
  expect tab.count(css(".floater")) == 12 and tab.count(css(".tie")) == 3
  expect tab.count(css(".whisper-line")) == 4
  expect tab.attribute(css(".whisper-line[data-pair='iris otto']"), "d") == "M470 190L630 230"
}

test "a dotted line joins just the heads that are drawn within the circle's radius" (
  first: Cue,
  second: Cue,
) {
  set_time_limit(120s)
  tab = open_muted()
  conduct(tab, [first])
  tab.click("On to verse 2")
  choose(tab, second)

  radius = (tab.attribute(css(".earshot"), "r") else "").to_int() else panic("there's no circle")
  expect_lines_to_join_near_heads(tab, radius)
}

test "the slate matches the plain model in every verse, at the party, and all the way back" {
  steps = walk.through(rehearsals.seven_mended) + [Step.reload] + [Step.go_back; 5]
  walk.check_each([], steps, expect_true_slate)
}

test "the slate matches the plain model wherever the conductor wanders" (
  cues: [Cue; 5],
  sung: VersesSung,
  steps: Steps,
) {
  set_time_limit(120s)
  walk.check_each(cues[..sung], steps, expect_true_slate)
}

fn expect_true_slate(tab: BrowserTab, account: Account) {
  plain = account.on_slate()
  for singer in Singer.all {
    expect head_of(tab, singer)
      == (150 + 80 * plain.column(singer), 550 - 40 * plain.pitches[singer])
  }

  // At the party, the last chord is chalked in place of the circle.
  expect tab.count(css(".earshot[r='172']")) == if account.is_party() { 0 } else { 1 }
  expect_lines_to_join_near_heads(tab, 172)
  expect_true_marks(tab, account)
}

test "the ties, hearts, badges and travelling news are right all through an eventful evening" {
  set_time_limit(120s)
  walk.check_each([], walk.through(each(rehearsals.eventful)), expect_true_marks)
}

fn expect_true_marks(tab: BrowserTab, account: Account) {
  (before, now, after) = (account.before_verse(), account.so_far(), account.on_slate())
  expect_just(tab, ".tie", now.friends.map(((a, b)) => tie_between(a, b)))
  if account.is_party() {
    expect tab.count(css(".taut, .heart, .thought, .courier")) == 0
    return
  }

  cue = if account.is_choosing() { account.draft } else { account.sung[before.verses_sung] }
  pullers = [cue.solo, cue.fruitcake]
  tugging = before.friends.filter(((a, b)) => pullers.has(a) or pullers.has(b))
  expect_just(tab, ".taut", tugging.map(((a, b)) => "{tie_between(a, b)}.taut"))

  pairs = after.friends[before.friends.size..]
  making_up = Singer.all.filter(it => pairs.any(((a, b)) => it == a or it == b))
  expect_just(tab, ".heart", making_up.map(it => "[data-singer={it.name}] .heart"))

  badges = now.known_and_useful(now)
  expect_just(tab, ".thought", badges.map(((it, news)) => token("data-singer", it, news)))

  heard = after.known_and_useful(before).filter(it => not before.known.has(it))
  expect_just(tab, ".courier", heard.map(((it, news)) => token("data-to", it, news)))
}

fn tie_between(a: Singer, b: Singer) -> Text { ".tie[data-pair~={a.name}][data-pair~={b.name}]" }

fn token(attribute: Str, singer: Singer, news: News) -> Text {
  "[{attribute}={singer.name}] [data-news={news.name}]"
}

// The slate has one mark of this kind for each of the selectors, and no others.
fn expect_just(tab: BrowserTab, kind: Str, selectors: [Text]) {
  expect (kind, tab.count(css(kind))) == (kind, selectors.size)
  expect selectors.is_empty() or tab.count(css(selectors.join(", "))) == selectors.size
}

fn expect_lines_to_join_near_heads(tab: BrowserTab, radius: Int) {
  heads = Singer.all.map(singer => head_of(tab, singer))
  var pairs = 0
  for i, (x, y) in heads {
    for j in i + 1..heads.size {
      (other_x, other_y) = heads[j]
      if (x - other_x).pow(2) + (y - other_y).pow(2) > radius * radius { continue }
      line = css(".whisper-line[data-pair='{Singer.all[i].name} {Singer.all[j].name}']")
      expect tab.attribute(line, "d") == "M{x} {y}L{other_x} {other_y}"
      pairs += 1
    }
  }

  expect tab.count(css(".whisper-line")) == pairs
}

// The tests above read attributes, so they'd miss a style or a drawing that shifted a head.
test "a real browser paints the heads and the dotted lines where their attributes say" {
  set_time_limit(120s)
  tab = open_muted()
  tab.set_reduced_motion(true)
  tab.hover(css("[data-singer=otto] .singer"))

  // Otto's circle gives the origin and the scale.
  circle = tab.bounding_box(css(".earshot"))
  for singer in Singer.all {
    head = tab.bounding_box(css("[data-singer={singer.name}] .head"))
    (x, y) = head_of(tab, singer)
    expect offset_from(circle, head) == (x - 630, y - 230)
  }

  expect offset_from(circle, tab.bounding_box(css(".whisper-line[data-pair='iris otto']")))
    == (-80, -20)
}

// From the middle of the circle of earshot to the middle of a shape, in the drawing's units.
fn offset_from(circle: BoundingBox, shape: BoundingBox) -> (Int, Int) {
  scale = 2.0 * 172.0 / circle.width
  across = (shape.x + shape.width / 2.0 - circle.x - circle.width / 2.0) * scale
  down = (shape.y + shape.height / 2.0 - circle.y - circle.height / 2.0) * scale
  (nearest(across), nearest(down))
}

fn nearest(length: F64) -> Int { length.round().to_int() else panic("the circle has no size") }

test "pointing at a singer circles them, and says who is in earshot" {
  tab = open_muted()
  expect tab.texts(css(".caption i")) == ["Can whisper to nobody."]
  tab.hover(css("[data-singer=otto] .singer"))
  expect place_of(tab, ".earshot") == (630, 230)
  expect tab.texts(css(".caption i")) == ["Can whisper to Iris and Gus."]
}

test "a new tie is chalked once its verse has been sung, and not before" {
  tab = open_muted()
  choose(tab, Cue { let_go: :barnaby })
  expect tab.count(css(".tie")) == 3
  tab.click("Sing verse 1")
  expect tab.attribute(css(".tie[data-pair='iris barnaby']"), "d")
    == "M390 166Q430 117 470 166Q430 108 390 166"
}

test "just the ties that are tugging are drawn taut" {
  tab = open_muted()
  choose(tab, Cue { solo: :felix, fruitcake: :noor, let_go: :otto })
  expect tab.count(css(".taut")) == 2
  expect tab.count(css(".taut[data-pair='cedric felix'], .taut[data-pair='noor maud']")) == 2
}

test "a tie is slack in the verse that makes it, since it hasn't tugged anyone" {
  tab = open_muted()
  conduct(tab, [Cue { solo: :iris, let_go: :barnaby }])
  expect tab.count(css(".tie[data-pair='iris barnaby']")) == 1
  expect head_of(tab, :barnaby) == (470, 190) and tab.count(css(".taut")) == 0
}

test "the chord's name stays in sight on a phone, wherever the slate is slid" {
  set_time_limit(120s)
  tab = open_muted()
  tab.resize(390, 800)
  for slide in [0.0, 100.0, 1000.0] {
    tab.scroll_by(css(".scroller"), slide, 0.0)
    (name, drawing) = (tab.bounding_box(css(".chord-name")), tab.bounding_box(css(".drawing")))
    expect (drawing.x < 0.0) == (slide > 0.0)
    expect name.x >= 0.0 and name.width > 100.0 and name.x + name.width <= 390.0
    expect name.y >= 0.0 and name.y + name.height <= drawing.y
  }
}

test "Cedric and Felix's tie hangs below Noor, and her own arches to Maud" {
  tab = open_muted()
  expect tab.attribute(css(tie_between(:cedric, :felix)), "d")
    == "M150 454Q270 610 390 534Q270 619 150 454"
  expect tab.attribute(css(tie_between(:noor, :maud)), "d")
    == "M310 326Q430 250 550 366Q430 241 310 326"
}

test "no head in the audience crosses Felix's name at the floor, or would cross anyone's" {
  set_time_limit(120s)
  (width, height) = each((390, 800), (1280, 800))
  tab = open_muted()
  hold_still_at(tab, width, height)
  choose(tab, Cue { fruitcake: :felix })
  floor = 550
  expect head_of(tab, :felix).1 == floor

  (audience, drawing) = (tab.bounding_box(css(".audience")), tab.bounding_box(css(".drawing")))
  for singer in Singer.all {
    name = tab.bounding_box(css("[data-singer={singer.name}] .strokes"))
    drop = F64(floor - head_of(tab, singer).1) * drawing.width / 1110.0
    expect name.y + name.height + drop + 2.0 < audience.y
  }

  // The audience hasn't just been pushed off the slate.
  expect audience.y + audience.height / 2.0 < drawing.y + drawing.height
}
