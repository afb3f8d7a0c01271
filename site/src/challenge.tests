import test_tabs { css, open_tab }
import ./player { challenge, open_dune, play, resume, score, the_339 }

with test_tabs

// Where the tests serve the page.
const address = "https://page.test/"

test "the challenge is for the best game, up to its last score, until a higher one comes" {
  set_time_limit(120s)
  tab = open_tab("/")
  play(tab, "D5 C3 E5 E5 A5")
  expect challenge(tab) == "Beat my 319 on The Booming Dune No. 60, Dawn: {address}?game=60-dawn-xm"
  for (drops, points) in [(the_339, 339), ("D5 C3 B1 D5 B2", 339), ("A2 A2 A1 B1 C1", 10)] {
    tab.click("Try again")
    play(tab, drops)
    expect tab.texts(css(".result-card strong")) == ["{points} points"]
    expect challenge(tab)
      == "Beat my 339 on The Booming Dune No. 60, Dawn: {address}?game=60-dawn-xmaxg"
  }
}

test "an older save's Best has nothing to watch or send, until a game equals it" {
  tab = resume(`"2027-03-01 dawn":{"drops":[23,12],"best":339,"stars":["buried","words","par"]}`)
  expect score(tab) == "319, Best 339" and not tab.is_visible("Watch best")
  play(tab, "E5 E5 A5")
  expect tab.is_visible("Copy result") and not tab.is_visible("Challenge a friend")
  for _ in 0..3 { tab.press("u") }
  play(tab, "B1 D5 B2")
  expect challenge(tab).ends_with("?game=60-dawn-xmbxg") and tab.is_visible("Watch best")
}

test "a replay sends the whole best game, from any address, and owns up to hints" {
  tab = open_tab("/index.html?from=chat#top")
  open_dune(tab, "dusk")
  tab.click("Hint")
  play(tab, "A3 B4 B4 D1 C4")
  tab.click("Watch best")
  tab.click("Next drop")
  expect challenge(tab)
    == "Beat my 347 (with hints) on The Booming Dune No. 60, Dusk: {address}index.html?game=60-dusk-kqqdr"
}

test "another tab's higher score replaces the best game, but its tie doesn't" {
  tab = open_tab("/")
  other = open_tab("/")
  play(tab, "D5")
  tab.click("Watch best")
  for drops in [the_339, "D5 C3 B1 D5 B2"] {
    other.press("r")
    play(other, drops)
    expect challenge(tab).starts_with("Beat my 339 ") and challenge(tab).ends_with("-xmaxg")
    expect tab.is_visible("Drop 0 of 1")
  }
}
