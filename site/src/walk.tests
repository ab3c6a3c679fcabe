// Takes the page through any steps that a conductor can, and keeps a plain account of where they
// should have led, for a test to compare the page with after each one.
import test_tabs { BrowserTab, css }
import ./helpers { choose, open_from_save, pick }
import ./rules/cue { Cue, Job }
import ./rules/model { Model, played }

pub type Step = give(Cue) | beat | go_back | start_again | reload
pub type Steps = List<Step> where it.size <= 6
pub type VersesSung = Int where 0 <= it <= 5

pub data Account { sung: List<Cue> = [], draft: Cue = Cue {}, is_listening: Bool = false }

pub fn Account.is_choosing(self) -> Bool { not @is_listening and @sung.size < 5 }

pub fn Account.is_party(self) -> Bool { not @is_listening and @sung.size == 5 }

pub fn Account.so_far(self) -> Model { played(@sung) }

// How things stood as the verse on the slate began.
pub fn Account.before_verse(self) -> Model {
  if @is_choosing() { @so_far() } else { played(@sung[..@sung.size - 1]) }
}

// While the conductor chooses, the slate is a verse ahead.
pub fn Account.on_slate(self) -> Model {
  var plain = @so_far()
  if @is_choosing() { plain.sing(@draft) }
  plain
}

// The steps that choose, sing and go on from each of these verses.
pub fn through(cues: [Cue]) -> List<Step> { cues.flat_map(cue => [Step.give(cue), :beat, :beat]) }

// The walk begins from a saved evening, in which the `sung` verses are behind it.
pub fn check_each(sung: [Cue], steps: [Step], check: fn(BrowserTab, Account)) {
  tab = open_from_save(sung)
  var account = Account { sung }
  check(tab, account)
  for step in steps {
    account.follow(step, tab)
    expect tab.texts(css("#baton")) == [account.baton()]
    check(tab, account)
  }
}

fn Account.follow(edit self, step: Step, tab: BrowserTab) {
  match step {
    :give(cue) => @give(cue, tab)
    :beat => {
      tab.click(css("#baton"))
      self = if @is_choosing() {
        Account { sung: @sung + [@draft], is_listening: true }
      } else if @is_listening {
        Account { sung: @sung }
      } else {
        tab.click("Start again")
        Account {}
      }
    }
    :go_back => if @sung.pop() is some(latest) {
      tab.click("Back a verse")
      self = Account { sung: @sung, draft: latest }
    }
    :start_again => if not @sung.is_empty() {
      tab.click("From the top")
      tab.click("Start again")
      self = Account {}
    }
    :reload => {
      tab.reload()
      self = Account { sung: @sung }
    }
  }
}

// A singer can be clicked during a verse or the party too, though it should change nothing.
fn Account.give(edit self, cue: Cue, tab: BrowserTab) {
  if @is_choosing() { choose(tab, cue) }
  for job in Job.all {
    singer = cue.holder(job) else continue
    if @is_choosing() { @draft = @draft.toggled(job, singer) } else { pick(tab, singer) }
  }
}

fn Account.baton(self) -> Text {
  if @is_choosing() { return "Sing verse {@sung.size + 1}" }
  if @is_party() { return "Another evening" }
  if @sung.size == 5 { "Hold the last chord" } else { "On to verse {@sung.size + 1}" }
}
