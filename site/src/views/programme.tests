// What's in sight as the evening goes on, with no scrolling by the conductor.
import test_tabs { BrowserTab, css }
import ../helpers { conduct, open_muted }
import ../rules/cue { Cue }

with test_tabs

const scene_opening = ".chapter:first-child .scene:first-of-type :is(h3, h3 + p)"
const party_opening = ".afterparty :is(h2, .harmony, .harmony + p)"
const slate_and_jobs = ".slate, .take-up"

fn open_sized(width: Int, height: Int) -> BrowserTab {
  tab = open_muted()
  tab.set_reduced_motion(true)
  tab.resize(width, height)
  tab
}

// A page is scrolled by whole pixels, so a box may be out by part of one.
fn is_in_sight(tab: BrowserTab, selector: Str, height: Int) -> Bool {
  tab.bounding_boxes(css(selector)).all(it => it.y > -1.0 and it.y + it.height < F64(height) + 1.0)
}

fn top_of_slate(tab: BrowserTab) -> F64 { tab.bounding_box(css(".slate")).y }

test "a phone is taken to the scene, back to the slate, and on to the party" {
  set_time_limit(120s)
  tab = open_sized(390, 800)
  conduct(tab, [Cue { let_go: :barnaby }])
  expect tab.texts(css(scene_opening))[0] == "The Unfinished Duet"
  expect is_in_sight(tab, scene_opening, 800)
  tab.click("On to verse 2")
  expect tab.count(css(slate_and_jobs)) == 4 and is_in_sight(tab, slate_and_jobs, 800)

  for _ in 0..7 { tab.click(css("#baton")) }
  tab.click("Hold the last chord")
  expect is_in_sight(tab, party_opening, 800)
}

test "on a laptop, the same presses never move the slate" {
  set_time_limit(120s)
  tab = open_sized(1280, 800)
  top = top_of_slate(tab)
  conduct(tab, [Cue { let_go: :barnaby }])
  for _ in 0..9 {
    expect top_of_slate(tab) == top
    tab.click(css("#baton"))
  }

  expect top_of_slate(tab) == top and is_in_sight(tab, party_opening, 800)
}
