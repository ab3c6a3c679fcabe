import test_tabs { BrowserTab, css }
import ../helpers { choose, open_muted }
import ../rules/cast { Singer }
import ../rules/cue { Cue }
import ../rules/news { News }

with test_tabs

fn thinking_of(tab: BrowserTab, news: News) -> List<Singer> {
  Singer.all.filter(it => tab.count(css("[data-singer={it.name}] [data-news={news.name}]")) == 1)
}

test "news travels on the slate before a verse, and is over its hearers' heads after it" {
  tab = open_muted()
  expect thinking_of(tab, :knot) == [:otto] and tab.count(css(".courier")) == 2
  expect tab.attribute(css("[data-to=iris]"), "transform") == "translate(550 210)"
  expect tab.count(css("[data-to=gus] [data-news=knot]")) == 1

  tab.click("Sing verse 1")
  expect thinking_of(tab, :knot) == [:iris, :otto, :gus]
}

test "a heart foretells a reconciliation, which gives Barnaby something new to tell" {
  tab = open_muted()
  expect tab.count(css(".heart")) == 0
  choose(tab, Cue { let_go: :barnaby })
  expect Singer.all.filter(it => tab.count(css("[data-singer={it.name}] .heart")) == 1)
    == [:barnaby, :iris]
  expect thinking_of(tab, :wassail).is_empty() and thinking_of(tab, :sorry) == [:barnaby]

  tab.click("Sing verse 1")
  expect thinking_of(tab, :wassail) == [:barnaby] and thinking_of(tab, :sorry).is_empty()
}

test "the news that mends a rift is still seen to cross while its verse is sung" {
  tab = open_muted()
  choose(tab, Cue { let_go: :barnaby })
  expect tab.count(css("[data-to=iris] [data-news=sorry]")) == 1
  tab.click("Sing verse 1")
  expect tab.count(css("[data-to=iris] [data-news=sorry]")) == 1
}
