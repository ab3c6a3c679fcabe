// What's in sight as the evening goes on, with no scrolling by the conductor.
import test_tabs { BrowserTab, css, open_blank_tab }
import ../helpers { choose, conduct, hold_still_at, open_from_save, open_muted }
import ../rules/cue { Cue }
import ../rules/rehearsals

with test_tabs

const scene_opening = ".chapter:first-child .scene:first-of-type :is(h3, h3 + p)"
const party_opening = ".afterparty :is(h2, .harmony, .harmony + p)"
const slate_and_jobs = ".slate, .take-up"

// A page is scrolled by whole pixels, so a box may be out by part of one.
fn is_in_sight(tab: BrowserTab, selector: Str, height: Int) -> Bool {
  tab.bounding_boxes(css(selector)).all(it => it.y > -1.0 and it.y + it.height < F64(height) + 1.0)
}

fn top_of_slate(tab: BrowserTab) -> F64 { tab.bounding_box(css(".slate")).y }

test "a phone is taken to the scene, back to the slate, and on to the party" {
  set_time_limit(120s)
  tab = open_muted()
  hold_still_at(tab, 390, 800)
  conduct(tab, [Cue { let_go: :barnaby }])
  expect tab.texts(css(scene_opening))[0] == "The Unfinished Duet"
  expect is_in_sight(tab, scene_opening, 800)
  tab.click("On to verse 2")
  expect tab.count(css(slate_and_jobs)) == 4 and is_in_sight(tab, slate_and_jobs, 800)

  for _ in 0..7 { tab.click(css("#baton")) }
  tab.click("Hold the last chord")
  expect is_in_sight(tab, party_opening, 800)
}

test "on a laptop, no press of the baton up to the party moves the slate" {
  set_time_limit(120s)
  tab = open_muted()
  hold_still_at(tab, 1280, 800)
  top = top_of_slate(tab)
  conduct(tab, [Cue { let_go: :barnaby }])
  for _ in 0..9 {
    expect top_of_slate(tab) == top
    tab.click(css("#baton"))
  }

  expect top_of_slate(tab) == top and is_in_sight(tab, party_opening, 800)
}

test "a phone that comes back after the last verse is shown the party" {
  set_time_limit(120s)
  open_from_save([Cue {}; 5]).close()
  tab = open_blank_tab()
  tab.resize(390, 800)
  tab.visit("/")
  expect is_in_sight(tab, party_opening, 800)
}

const screens = [(360, 640), (390, 800), (844, 390), (820, 1400), (1000, 700), (1280, 500)]

test "on any screen, each press shows what it leads to, and moves nothing that it needn't" {
  set_time_limit(120s)
  (width, height) = each(screens)
  tab = open_muted()
  hold_still_at(tab, width, height)
  for cue in each(rehearsals.seven_mended, rehearsals.two_proposals) {
    choose(tab, cue)
    expect_beat_to_show(tab, scene_opening, height)
    if tab.is_visible("Hold the last chord") {
      expect_beat_to_show(tab, party_opening, height)
    } else {
      tab.click(css("#baton"))
      expect_slate_and_jobs(tab, height)
    }
  }

  tab.click("Another evening")
  tab.click("Start again")
  expect is_in_sight(tab, "h1", height)
}

// Presses the baton. If there's then any such story, it has to be in sight.
fn expect_beat_to_show(tab: BrowserTab, story: Str, height: Int) {
  tab.hover(css("#baton"))
  top = top_of_slate(tab)
  tab.click(css("#baton"))
  moved = top_of_slate(tab) - top
  if tab.count(css(story)) == 0 {
    expect moved == 0.0
    return
  }

  expect is_in_sight(tab, story, height)
  was_in_sight = tab.bounding_boxes(css(story))
    .all(it => it.y - moved >= 0.0 and it.y + it.height - moved <= F64(height))
  expect moved == 0.0 or not was_in_sight
}

// A screen that's too short for both has the jobs, and is otherwise filled by the slate.
fn expect_slate_and_jobs(tab: BrowserTab, height: Int) {
  stage = tab.bounding_box(css(".stage"))
  if stage.height <= F64(height) {
    expect is_in_sight(tab, slate_and_jobs, height)
  } else {
    expect is_in_sight(tab, ".take-up", height) and stage.y + stage.height > F64(height) - 1.0
  }
}
