import test_tabs { css, open_tab }

with test_tabs

test "the slate opens with twelve singers, three old friendships and four pairs in earshot" {
  tab = open_tab("/")
  expect tab.count(css(".floater")) == 12 and tab.count(css(".tie")) == 3
  expect tab.count(css(".whisper-line")) == 4
  expect tab.attribute(css(".whisper-line[data-pair='iris otto']"), "d") == "M470 190L630 230"
}
