// The Finish button. Where it lays the letters is in leftovers.tests.
import test_tabs { BrowserTab, css, open_tab }
import ./player {
  card, cell, challenge, copied_result, is_playing, ledger, next_drop, open_dune, play, resume,
  score, stack_at, stacks, stars_on_tabs, the_339, tops, try_again,
}

with test_tabs

test "Finish puts the last letters away, and leaves a finished game like any other" {
  tab = open_tab("/")
  play(tab, "D5 C3")
  tab.click("Finish")
  expect not is_playing(tab) and tops(tab, "B1 C1 D1") == "R A I"
  expect card(tab) == ["Dawn is over", "319 points", "The fox scored 20 more."]
  expect tab.name_of(css(".result-card .stars")) == "2 stars"
  expect ledger(tab) == ["All 68 letters", "26", "22", "20"]
  expect challenge(tab).ends_with("?game=60-dawn-xm")
    and copied_result(tab).lines()[1] == "★★☆ Dawn 319"
  tab.reload()
  expect card(tab) == ["Dawn is over", "319 points", "The fox scored 20 more."]
  tab.click("Undo")
  expect stack_at(tab, "D1") == "D1: bare" and tops(tab, "B1 C1") == "R A" and card(tab) == []
  expect tab.texts(css(".hand .tile")) == ["I"] and score(tab) == "319, Best 319"
}

test "F finishes too, and Undo after Try again brings that game back" {
  tab = open_tab("/")
  play(tab, "A5")
  tab.press("ctrl+f")
  expect card(tab) == []
  tab.press("f")
  told: List<Text> = [
    "Dawn is over",
    "60 points",
    "The fox scored 279 more.",
    "RUINS stayed buried this time.",
  ]
  expect card(tab) == told and tops(tab, "B5 E5 B1 D1") == "K R A I"
  expect tab.texts(css(".ledger dd")) == ["63", "5", "0"]
  finished = stacks(tab)
  try_again(tab)
  tab.click("Undo")
  expect card(tab) == told and stacks(tab) == finished
}

test "a drop that's playing out when I finish counts in full" {
  tab = open_tab("/")
  open_dune(tab, "noon")
  play(tab, "C3")
  tab.click(cell("E2"))
  expect is_playing(tab)
  tab.press("f")
  expect not is_playing(tab) and card(tab)[1] == "184 points" and score(tab) == "184, Best 184"
  expect tab.texts(css(".finds b")) == ["ORB", "NOT", "COMET"] and tops(tab, "D2 B3 C3") == "N A O"
}

test "Finish doesn't mark the dune, and ends a hint that's up" {
  tab = open_tab("/")
  open_dune(tab, "dusk")
  play(tab, "A3 B4 B4")
  tab.click("Finish")
  expect tops(tab, "A2 C2") == "E E" and card(tab)[1] == "307 points"
  expect copied_result(tab).ends_with(" Dusk 307")
  for button in ["Undo", "Undo", "Hint"] { tab.click(button) }
  expect tab.is_visible("A fox's tracks lead to D1.")
  tab.click("Finish")
  expect tab.count(css(".hint, .tracks")) == 0 and card(tab)[1] == "307 points"
}

fn check_cannot_finish(tab: BrowserTab) {
  (screen, saved) = (tab.screen(), tab.stored(:local, "progress"))
  tab.press("f")
  expect tab.is_disabled("Finish")
  expect tab.screen() == screen and tab.stored(:local, "progress") == saved
}

test "there's nothing to finish before my first drop, after my last, or in a replay" {
  set_time_limit(120s)
  tab = open_tab("/")
  check_cannot_finish(tab)
  tab.click("Hint")
  check_cannot_finish(tab)
  play(tab, "D5 C3")
  tab.click("Finish")
  finished = stacks(tab)
  tab.press("r")
  play(tab, the_339)
  check_cannot_finish(tab)
  tab.press("r")
  check_cannot_finish(tab)
  tab.click("Undo")
  expect card(tab)[1] == "339 points"

  tab.click("Watch best")
  for _ in 0..2 { next_drop(tab) }
  expect tab.is_visible("Drop 2 of 5")
  check_cannot_finish(tab)
  tab.click("Play from here")
  tab.click("Finish")
  expect stacks(tab) == finished and score(tab) == "319, Best 339"
}

test "F doesn't cut short my last drop, or a replay's" {
  tab = resume(`"2027-03-01 dawn":{"drops":[23,12,0,23],"best":329}`)
  is_replay = each(false, true)
  if is_replay { tab.click("Watch best") }
  tab.click(if is_replay { "Next drop" } else { cell("B2") })
  tab.press("f")
  expect is_playing(tab) and tab.is_disabled("Finish")
}

test "Finish scores nothing where the lowest stack would make a word, nor does a drop after Undo" {
  tab = open_tab("/")
  play(tab, "B1")
  tab.click("Finish")

  // On A3, the A would have spelled RAT and HER.
  expect tops(tab, "D1 A2 D3 A3") == "K R A I" and card(tab)[1] == "0 points"
  tab.click("Undo")
  play(tab, "E5")
  expect score(tab) == "0" and tab.count(css(".finds li")) == 0
}

test "Finish leaves Best and the stars alone, even in a save whose game is ahead of them" {
  tab = resume(
    `"2027-03-01 dawn":{"drops":[23,12],"best":186,"best_drops":[23],"stars":["buried"]}`
  )
  tab.click("Finish")
  expect score(tab) == "319, Best 186" and stars_on_tabs(tab) == [1, 0, 0]
  expect challenge(tab).ends_with("?game=60-dawn-x")
}

test "after Finish by keyboard, the card is the next stop for Tab" {
  tab = resume(`"2027-03-01 dawn":{"drops":[23]}`)
  tab.press_in("Finish", "enter")
  for key in ["enter", "tab"] { tab.press(key) }
  expect tab.is_focused("On to Noon")
}
