// Undo, Reset, and the offer to undo a Reset.
import test_tabs { BrowserTab, css, open_tab, wait }
import ./player {
  cell, drop_on, is_playing, ledger, open_dune, play, score, stack_at, stars_on_tabs, the_339,
  try_again,
}

with test_tabs

test "Undo takes back one drop, and Reset takes back them all" {
  tab = open_tab("/")
  expect tab.is_disabled("Undo") and tab.is_disabled("Reset")
  for name in ["A2", "A3", "B3"] { drop_on(tab, name) }
  tab.click("Undo")
  expect stack_at(tab, "B3") == "B3: D on I" and stack_at(tab, "A3") == "A3: K on H on T"
  tab.click("Reset")
  expect stack_at(tab, "A2") == "A2: O on T" and ledger(tab) == ["All 63 letters", "63", "0", "0"]
}

test "Undo takes back a Reset all at once, and then one drop at a time" {
  tab = open_tab("/")
  play(tab, "D5 C3")
  played = tab.screen()
  for _ in 0..2 { tab.press("r") }
  expect score(tab) == "0, Best 319" and tab.is_enabled("Undo") and tab.is_disabled("Reset")
  tab.press("u")
  expect not is_playing(tab) and tab.screen() == played and score(tab) == "319, Best 319"
  tab.click("Undo")
  expect score(tab) == "186, Best 319"
  tab.click("Undo")
  expect score(tab) == "0, Best 319" and tab.is_disabled("Undo")
}

test "Undo after Try again brings back the result card, until a reload" {
  tab = open_tab("/")
  play(tab, the_339)
  try_again(tab)
  tab.click("Undo")
  expect tab.texts(css(".result-card strong")) == ["339 points"] and stars_on_tabs(tab) == [3, 0, 0]
  try_again(tab)
  tab.reload()
  expect tab.is_disabled("Undo")
}

// The Reset comes while the second drop is still playing out.
fn open_and_reset() -> BrowserTab {
  tab = open_tab("/")
  play(tab, "D5")
  tab.click(cell("C3"))
  tab.click("Reset")
  tab
}

test "a drop after a Reset gives up the old game" {
  tab = open_and_reset()
  play(tab, "A2")
  tab.click("Undo")
  expect stack_at(tab, "A2") == "A2: O on T" and score(tab) == "0, Best 319"
  expect tab.is_disabled("Undo")
}

test "so does opening another dune or day" {
  tab = open_and_reset()
  is_by_day = each(true, false)
  for (button, stage) in [("Previous day", "noon"), ("Today", "dawn")] {
    if is_by_day { tab.click(button) } else { open_dune(tab, stage) }
    tab.press("u")
    expect tab.is_disabled("Undo")
  }
}

test "so does another tab's drop on this dune, even if it's taken back" {
  tab = open_and_reset()
  other = open_tab("/")
  play(other, "A2")
  wait(10ms)
  other.click("Undo")
  wait(10ms)
  expect tab.is_disabled("Undo")
}

test "so does a better score from play that this tab didn't see" {
  tab = open_and_reset()
  tab.store(:local, "progress", (tab.stored(:local, "progress") else never).replace("319", "330"))
  wait(10ms)
  expect tab.is_disabled("Undo")
}

test "hints, choosing the open dune and another tab's play elsewhere leave a Reset undoable" {
  tab = open_and_reset()
  tab.click("Hint")
  open_dune(tab, "dawn")
  other = open_tab("/")
  other.click("Hint")
  open_dune(other, "noon")
  play(other, "C3")
  wait(10ms)
  tab.click("Undo")
  expect score(tab) == "319, Best 319"
}
