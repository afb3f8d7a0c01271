import test_tabs { css, open_tab }
import ./player { drop_on }

with test_tabs

test "the hand and the topple order are shown, and each drop uses up a letter" {
  tab = open_tab("/")
  expect tab.texts(css(".hand .tile")) == ["T", "K", "R", "A", "I"]
  expect tab.texts(css(".wind span")) == ["←", "↓", "→", "↑"]
  drop_on(tab, "A2")
  expect tab.texts(css(".hand .tile")) == ["K", "R", "A", "I"]
  expect tab.texts(css(".hand .next")) == ["K"]
}
