import test_tabs { BoundingBox, BrowserTab, css }
import ../helpers { choose, conduct, head_of, open_muted, place_of }
import ../rules/cue { Cue }
import ../rules/rehearsals
import ../walk { Account, Step, Steps, VersesSung }

with test_tabs

test "the slate opens with twelve singers, three old friendships and four pairs in earshot" {
  tab = open_muted()
  expect tab.count(css(".floater")) == 12 and tab.count(css(".tie")) == 3
  expect tab.count(css(".whisper-line")) == 4
  expect tab.attribute(css(".whisper-line[data-pair='iris otto']"), "d") == "M470 190L630 230"
}

test "a dotted line joins just the heads that are drawn within the circle's radius" (
  first: Cue,
  second: Cue,
) {
  set_time_limit(120s)
  tab = open_muted()
  conduct(tab, [first])
  tab.click("On to verse 2")
  choose(tab, second)

  radius = (tab.attribute(css(".earshot"), "r") else "").to_int() else panic("there's no circle")
  expect_lines_to_join_near_heads(tab, radius)
}

test "so it does in every verse, at the party, and all the way back" {
  steps = walk.through(rehearsals.seven_mended) + [Step.reload] + [Step.go_back; 5]
  walk.check_each([], steps, expect_true_slate)
}

test "so it does wherever the conductor wanders" (cues: [Cue; 5], sung: VersesSung, steps: Steps) {
  set_time_limit(120s)
  walk.check_each(cues[..sung], steps, expect_true_slate)
}

fn expect_true_slate(tab: BrowserTab, account: Account) {
  plain = account.on_slate()
  for singer in Singer.all {
    expect head_of(tab, singer)
      == (150 + 80 * plain.column(singer), 550 - 40 * plain.pitches[singer])
  }

  // At the party, the last chord is chalked in place of the circle.
  expect tab.count(css(".earshot[r='172']")) == if account.is_party() { 0 } else { 1 }
  expect_lines_to_join_near_heads(tab, 172)
}

fn expect_lines_to_join_near_heads(tab: BrowserTab, radius: Int) {
  heads = Singer.all.map(singer => head_of(tab, singer))
  var pairs = 0
  for i, (x, y) in heads {
    for j in i + 1..heads.size {
      (other_x, other_y) = heads[j]
      if (x - other_x).pow(2) + (y - other_y).pow(2) > radius * radius { continue }
      line = css(".whisper-line[data-pair='{Singer.all[i].name} {Singer.all[j].name}']")
      expect tab.attribute(line, "d") == "M{x} {y}L{other_x} {other_y}"
      pairs += 1
    }
  }

  expect tab.count(css(".whisper-line")) == pairs
}

// The tests above read attributes, so they'd miss a style or a drawing that shifted a head.
test "a real browser paints the heads and the dotted lines where their attributes say" {
  set_time_limit(120s)
  tab = open_muted()
  tab.set_reduced_motion(true)
  tab.hover(css("[data-singer=otto] .singer"))

  // Otto's circle gives the origin and the scale.
  circle = tab.bounding_box(css(".earshot"))
  for singer in Singer.all {
    head = tab.bounding_box(css("[data-singer={singer.name}] .head"))
    (x, y) = head_of(tab, singer)
    expect offset_from(circle, head) == (x - 630, y - 230)
  }

  expect offset_from(circle, tab.bounding_box(css(".whisper-line[data-pair='iris otto']")))
    == (-80, -20)
}

// From the middle of the circle of earshot to the middle of a shape, in the drawing's units.
fn offset_from(circle: BoundingBox, shape: BoundingBox) -> (Int, Int) {
  scale = 2.0 * 172.0 / circle.width
  across = (shape.x + shape.width / 2.0 - circle.x - circle.width / 2.0) * scale
  down = (shape.y + shape.height / 2.0 - circle.y - circle.height / 2.0) * scale
  (nearest(across), nearest(down))
}

fn nearest(length: F64) -> Int { length.round().to_int() else panic("the circle has no size") }

test "pointing at a singer circles them, and says who is in earshot" {
  tab = open_muted()
  expect tab.texts(css(".caption i")) == ["Can whisper to nobody."]
  tab.hover(css("[data-singer=otto] .singer"))
  expect place_of(tab, ".earshot") == (630, 230)
  expect tab.texts(css(".caption i")) == ["Can whisper to Iris and Gus."]
}

test "a new tie is chalked once its verse has been sung, and not before" {
  tab = open_muted()
  choose(tab, Cue { let_go: :barnaby })
  expect tab.count(css(".tie")) == 3
  tab.click("Sing verse 1")
  expect tab.attribute(css(".tie[data-pair='iris barnaby']"), "d")
    == "M390 166Q430 117 470 166Q430 108 390 166"
}

test "just the ties that are tugging are drawn taut" {
  tab = open_muted()
  choose(tab, Cue { solo: :felix, fruitcake: :noor, let_go: :otto })
  expect tab.count(css(".taut")) == 2
  expect tab.count(css(".taut[data-pair='cedric felix'], .taut[data-pair='noor maud']")) == 2
}

test "a tie is slack in the verse that makes it, since it hasn't tugged anyone" {
  tab = open_muted()
  conduct(tab, [Cue { solo: :iris, let_go: :barnaby }])
  expect tab.count(css(".tie[data-pair='iris barnaby']")) == 1
  expect head_of(tab, :barnaby) == (470, 190) and tab.count(css(".taut")) == 0
}
