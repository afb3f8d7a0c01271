import clock { FakeClock }
import test_tabs { css, open_tab }
import time
import ./player { cell, open_dune }

fn may_29() -> FakeClock {
  FakeClock { ms: (time.parse("2027-05-29T09:00:00Z") else never).ms() }
}

test "nobody on the fox's trail is led to give up" with test_tabs, Clock = may_29() {
  set_time_limit(120s)
  tab = open_tab("/")
  open_dune(tab, "dusk")
  for name in ["A2", "D3"] { tab.double_click(cell(name)) }
  expect tab.texts(css(".goals .buried"))
    == ["Boom the buried word S T O R M A gem is gone. A plain tile will do."]
  tab.double_click(cell("E1"))
  expect tab.texts(css(".clue")) == ["Uncovered!"]
}

test "the clue says when a letter of the word has run out" with test_tabs {
  set_time_limit(120s)
  tab = open_tab("/")
  open_dune(tab, "dusk")

  // BLAZE has the dune's only Z.
  for name in ["A2", "A3", "B3", "D3", "E5"] { tab.double_click(cell(name)) }
  expect tab.texts(css(".clue")) == ["A gem is gone, and there's no spare."]
}

test "the clue asks for a Reset once the drops that it names are spent" with test_tabs {
  tab = open_tab("/")
  tab.double_click(cell("A2"))
  expect tab.texts(css(".clue")) == ["Reset, and your first drop can do it, in row 4."]
  tab.click("Undo")
  expect tab.texts(css(".clue")) == ["Your first drop can do it, in row 4."]

  open_dune(tab, "noon")
  tab.double_click(cell("C3"))
  expect tab.texts(css(".clue")) == ["Your first 2 drops can do it, in row 3."]
  tab.double_click(cell("C1"))
  expect tab.texts(css(".clue")) == ["Reset, and your first 2 drops can do it, in row 3."]
}
