// Steps and questions that the page tests share.
import json
import test_tabs { BrowserTab, css, open_tab }
import ./rules/cast { Singer }
import ./rules/cue { Cue, Job }
import ./views/ledge

// Sound needs Chromium, so a muted page can stay in the much faster simulated browser.
pub fn open_muted() -> BrowserTab {
  tab = open_tab("/")
  if tab.is_visible("Mute") { tab.click("Mute") }
  tab
}

// Loads an evening in which these verses have been sung. Nothing is clicked, so it's quick, but the
// scrapbook knows nothing of them.
pub fn open_from_save(sung: [Cue]) -> BrowserTab {
  tab = open_muted()
  tab.store(:local, "evening", `{"cues":[` + sung.map(cue => json.encode(cue)).join(",") + "]}")
  tab.reload()
  tab
}

// Clicks through these verses as a conductor would, and on to the next verse or the party.
pub fn open_and_click_through(cues: [Cue]) -> BrowserTab {
  is_whole_carol = cues.size == 5
  tab = open_muted()
  conduct(tab, cues)
  expect not tab.is_visible("Party")
  tab.click(if is_whole_carol { "Hold the last chord" } else { "On to verse {cues.size + 1}" })
  expect tab.is_visible("Party") == is_whole_carol
  tab
}

// Sizes the window and stops all motion, so that whatever is measured has come to rest.
pub fn hold_still_at(tab: BrowserTab, width: Int, height: Int) {
  tab.set_reduced_motion(true)
  tab.resize(width, height)
}

pub fn choose(tab: BrowserTab, cue: Cue) {
  for job in Job.all {
    singer = cue.holder(job) else continue
    tab.click(css("button[aria-label='{ledge.title(job)}']"))
    pick(tab, singer)
  }
}

pub fn pick(tab: BrowserTab, singer: Singer) {
  tab.click(css("[data-singer={singer.name}] .singer"))
}

// Sings these verses from the start of the evening, and stays to listen to the last.
pub fn conduct(tab: BrowserTab, cues: [Cue]) {
  for verse, cue in cues {
    if verse > 0 { tab.click("On to verse {verse + 1}") }
    choose(tab, cue)
    tab.click("Sing verse {verse + 1}")
  }
}

pub fn head_of(tab: BrowserTab, singer: Singer) -> (Int, Int) {
  place_of(tab, ".floater[data-singer={singer.name}]")
}

// Reads a transform such as "translate(230 190)".
pub fn place_of(tab: BrowserTab, selector: Str) -> (Int, Int) {
  transform = tab.attribute(css(selector), "transform") else panic("it has no transform")
  words = transform.replace("(", " ").replace(")", " ")
  [x, y] = words.words().list().filter_map(it => it.to_int()) else panic("it has another form")
  (x, y)
}
