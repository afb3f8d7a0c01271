import test_tabs { BrowserTab, css, open_tab }
import ./calendar { LocalDate }
import ./player {
  Device, card, cell, challenge, copied_result, next_drop, open_dune, play, score, stars_on_tabs,
  the_339, tops,
}

with test_tabs, LocalDate = Device { today: "2027-03-01" }

fn friend(tab: BrowserTab) -> List<Text> { tab.texts(css(".friend > *")) }

// As in "No. 60 · Mar 1, 2027, Dawn".
fn dune(tab: BrowserTab) -> Text { tab.texts(css(".date, [aria-selected=true]")).join(", ") }

// This is README.md's example.
test "a link to the first day opens it, and its drop scores what the mirage says" {
  tab = open_tab("/?game=1-dawn-h")
  expect dune(tab) == "No. 1 · Jan 1, 2027, Dawn" and tab.is_disabled("Previous day")
  expect friend(tab).first() == "Your friend scored 260"
  tab.hover(cell("C2"))
  expect tab.texts(css(".mirage :is(h2, .summary, li)")) == [
    "Mirage: R on C2",
    "8 topples, 10 off the edge, 260 points",
    "OASIS 168",
    "BOOM 38",
    "SIT 18",
    "CAN echo ×2 36",
  ]
  play(tab, "C2")
  expect score(tab) == "260, Best 260" and stars_on_tabs(tab) == [1, 0, 0]

  tab.hover(cell("B1"))
  expect tab.texts(css(".mirage li b")) == ["BEEN"]
  tab.click("Finish")
  expect tops(tab, "E1") == "E" and card(tab)[1] == "260 points"
  expect challenge(tab)
    == "Beat my 260 on The Booming Dune No. 1, Dawn: https://page.test/?game=1-dawn-h"
}

test "a friend's game can be watched as a hint, which earns me nothing" {
  set_time_limit(120s)
  tab = open_tab("/?game=60-dawn-usila")
  expect friend(tab) == ["Your friend scored 676", "Watch (counts as a hint)"]
  expect score(tab) == "0" and tab.count(css(".hand .tile")) == 5
  expect tab.stored(:local, "progress") is none
  tab.click("Watch (counts as a hint)")
  for points in ["60", "91", "606", "676", "676"] {
    next_drop(tab)
    expect score(tab) == points
  }

  expect tab.texts(css(".replay :is(p, button)")) == ["Drop 5 of 5", "Back", "Next drop", "Close"]
  tab.click("Close")
  expect score(tab) == "0" and stars_on_tabs(tab) == [0, 0, 0] and not tab.is_visible("Watch best")
  expect tab.is_focused("Watch (counts as a hint)")
  play(tab, the_339)
  expect tab.is_visible("Your friend scored 337 more.")
  expect challenge(tab)
    == "Beat my 339 (with hints) on The Booming Dune No. 60, Dawn: https://page.test/?game=60-dawn-xmaxg"
}

test "a link keeps my game, shows on its dune alone, and is free to watch with three stars" {
  set_time_limit(120s)
  tab = open_tab("/")
  play(tab, the_339)
  saved = tab.stored(:local, "progress")
  tab.visit("/?game=60-dawn-xm&from=chat")
  expect tab.is_visible("You beat your friend by 20.")
  expect friend(tab) == ["Your friend scored 319", "Watch"]
  tab.click("Watch")
  tab.click("Close")
  expect copied_result(tab).lines()[1] == "★★★ Dawn 339"

  open_dune(tab, "noon")
  expect friend(tab) == []
  open_dune(tab, "dawn")
  expect friend(tab).first() == "Your friend scored 319"
  tab.click("Previous day")
  expect friend(tab) == [] and dune(tab) == "No. 59 · Feb 28, 2027, Dawn"
  tab.reload()
  expect friend(tab).first() == "Your friend scored 319"

  tab.visit("/?from=chat&game=60-dawn-xmbxg#top")
  expect tab.is_visible("You tied with your friend.")
  tab.visit("/?from=chat")
  expect friend(tab) == [] and tab.count(css(".toast")) == 0
  expect tab.stored(:local, "progress") == saved
}

test "the card compares the game that it shows, and watching leaves a Reset undoable" {
  tab = open_tab("/?game=60-dawn-xm")
  play(tab, "D5")
  tab.press("r")
  play(tab, "A2 A2 A1 B1 C1")
  tab.press("r")
  tab.click("Watch (counts as a hint)")
  tab.press("escape")
  tab.click("Undo")
  expect score(tab) == "10, Best 186" and tab.is_visible("Your friend scored 309 more.")
}

test "a link that's refused says why, and today opens as usual" {
  set_time_limit(120s)
  tab = open_tab("/")
  open_dune(tab, "noon")
  play(tab, "C3")
  bad = ["0-dawn-a", "60-night-a", "60-dawn-", "60-dawn-xmaxgg", "60-dawn-z", "60-dawn-XM"]
  for code in ["61-dawn-a", "", "60-dawn-%E0%A4%A", "a".repeat(8000)]
      + bad.map(code => Text(code)) {
    tab.visit("/?game={code}")
    expect tab.is_visible(
      if code == "61-dawn-a" {
        "That dune hasn't come yet."
      } else {
        "That link doesn't hold a game."
      }
    )
    expect dune(tab) == "No. 60 · Mar 1, 2027, Noon" and friend(tab) == []
  }
}

test "on a later day, a link opens its own dune, with that dune's words" {
  LocalDate.today = "2027-04-02"
  (code, opened, points) = each(
    ("90-dusk-g", "No. 90 · Mar 31, 2027, Dusk", 215),
    ("91-noon-k", "No. 91 · Apr 1, 2027, Noon", 10),
    ("60-dawn-g", "No. 60 · Mar 1, 2027, Dawn", 0),
  )
  tab = open_tab("/?game={code}")
  expect dune(tab) == opened and friend(tab).first() == "Your friend scored {points}"
}

test "a challenge plays out the same drops, words and points for someone else, months later" {
  set_time_limit(120s)
  mine = open_tab("/")
  mine.click("Previous day")
  open_dune(mine, "dusk")
  play(mine, "C3 B2 D4 C3 C2")
  mine.click("Watch best")
  (boast, path) = challenge(mine).cut_text("https://page.test")
  expect boast.ends_with(" on The Booming Dune No. 59, Dusk: ")

  LocalDate.today = "2027-09-09"
  theirs = open_tab(path else never, browser: "friend")
  theirs.click("Watch (counts as a hint)")
  shown = css(".replay p, .score strong, .finds li, .ledger dd, .hand .tile, .mirage .reading")
  while mine.is_enabled("Next drop") {
    for tab in [mine, theirs] { next_drop(tab) }
    expect theirs.texts(shown) == mine.texts(shown)
  }

  points = mine.texts(css(".score strong"))[0]
  expect boast.starts_with("Beat my {points} ")
    and friend(theirs)[0] == "Your friend scored {points}"
}
