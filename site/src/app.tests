import test_tabs { css, open_tab }

with test_tabs

test "the shop opens with two cloaks and an uncut bolt" {
  tab = open_tab("/")
  expect tab.texts(css(".rail li strong")) == ["Cloak", "Child's cloak", "Uncut wrap"]
  expect tab.texts(css(".rail li small")) == ["warmth 10", "warmth 10", "warmth 7"]
  expect tab.count(css(".rail li .square")) == 46 + 22 + 84
}
