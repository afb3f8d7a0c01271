import test_tabs { css, open_tab }
import ./player { drop_on, ledger, stack_at }

with test_tabs

test "a stack topples in the order shown, and the ledger counts what goes over the edge" {
  tab = open_tab("/")
  expect ledger(tab) == ["All 63 letters", "63", "0", "0"]

  // A1 has O on A on A. The new T goes west, the O south, an A east and an A north.
  drop_on(tab, "A1")
  expect stack_at(tab, "A1") == "A1: bare"
  expect stack_at(tab, "A2") == "A2: O on O on T" and stack_at(tab, "B1") == "B1: A on A on G"
  expect ledger(tab) == ["All 64 letters", "62", "0", "2"]
}

test "a word is listed with its points, and its whole line blows away" {
  tab = open_tab("/")

  // Column C becomes L O T N O. Its N and O go over the edge, which leaves R O I L S in row 5.
  drop_on(tab, "C3")
  expect tab.texts(css(".finds li")) == ["LOT 10", "OILS echo ×2 60"]
  expect stack_at(tab, "C4") == "C4: E" and stack_at(tab, "A5") == "A5: gem R"
  expect ledger(tab) == ["All 64 letters", "54", "7", "3"]
}
