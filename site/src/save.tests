import test_tabs { BrowserTab, open_tab, wait }
import ./player { card, challenge, open_dune, play, score, stars_on_tabs }

with test_tabs

const warning = "Your changes couldn't be saved on this device."

// D5 is saved and C3 isn't. The warning has been dismissed, and storage is still full.
fn open_and_fail() -> BrowserTab {
  tab = open_tab("/")
  play(tab, "D5")
  tab.set_storage_full(true)
  play(tab, "C3")
  expect tab.is_visible(warning)
  tab.click("Dismiss")
  expect not tab.is_visible(warning)
  tab
}

test "once there's room, a move saves this tab's play, and keeps another's on another dune" {
  set_time_limit(120s)
  tab = open_and_fail()
  tab.set_storage_full(false)
  other = open_tab("/")
  open_dune(other, "noon")
  play(other, "C3")
  play(tab, "A1 D5 B2")
  open_dune(tab, "noon")
  expect score(tab) == "20, Best 20" and not tab.is_visible(warning)

  tab.reload()
  expect score(tab) == "20, Best 20"
  open_dune(tab, "dawn")
  expect card(tab).first() == "Dawn is over" and score(tab) == "339, Best 339"
  expect stars_on_tabs(tab)[0] == 3 and challenge(tab).ends_with("60-dawn-xmaxg")
}

test "where both played a dune, it keeps the higher Best, and the stars and hint mark of either" {
  set_time_limit(120s)
  tab = open_and_fail()
  tab.set_storage_full(false)
  other = open_tab("/")
  for button in ["Hint", "Reset"] { other.click(button) }
  play(other, "A5")
  expect score(other) == "60, Best 186"
  open_dune(tab, "dusk")
  play(tab, "A3 B4 B4")

  tab.reload()
  expect score(tab) == "307, Best 307"
  open_dune(tab, "dawn")
  expect score(tab) == "319, Best 319" and stars_on_tabs(tab)[0] == 2
  tab.click("Watch best")
  sent = challenge(tab)
  expect sent.starts_with("Beat my 319 (with hints)") and sent.ends_with("60-dawn-xm")
}

test "a drop that can't be saved brings the warning back" {
  set_time_limit(120s)
  tab = open_and_fail()
  play(tab, "A1")
  expect tab.is_visible(warning)
  tab.set_storage_full(false)
  tab.click("Dismiss")
  play(tab, "D5 B2")
  expect not tab.is_visible(warning)
  tab.reload()
  expect score(tab) == "339, Best 339"
}
