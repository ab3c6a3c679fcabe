import test_tabs { css, open_tab }

with test_tabs

test "the title is chalked, and can still be read as text" {
  tab = open_tab("/")
  expect tab.texts(css("h1")) == ["Basses in the Rafters"]
  expect tab.count(css("h1 path")) == 18
}
