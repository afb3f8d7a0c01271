import test_tabs { css, open_tab, wait }
import ./player { cell, is_playing, open_dune, score, stars_on_tabs }

with test_tabs

test "a reload in the middle of a drop keeps it, and comes back to the same dune" {
  tab = open_tab("/")
  open_dune(tab, "noon")
  tab.click(cell("C3"))
  tab.reload()
  expect tab.texts(css(".hand .tile")) == ["T", "N", "A", "O"]
  expect tab.is_visible("Match the fox's 304")
}

test "each dune has its own game, and leaving one stops its avalanche" {
  tab = open_tab("/")
  tab.click(cell("D5"))
  open_dune(tab, "dusk")
  expect not is_playing(tab) and score(tab) == "0" and tab.is_disabled("Undo")
  expect tab.texts(css(".hand .tile")) == ["A", "E", "A", "E", "E"]
  expect tab.has_text(css(".clue"), "Your first 3 drops") and stars_on_tabs(tab) == [1, 0, 0]
  open_dune(tab, "dawn")
  expect score(tab) == "186, Best 186"
}

test "two tabs play one game, even if one undoes a drop that the other is playing out" {
  first = open_tab("/")
  second = open_tab("/")
  first.click(cell("D5"))
  wait(100ms)
  expect is_playing(first) and score(second) == "186, Best 186"
  second.click("Undo")
  wait(100ms)
  expect not is_playing(first) and score(first) == "0, Best 186"
}
