import test_tabs { BrowserTab, becomes_true, css, open_tab, wait }
import ./player {
  cell, is_playing, next_drop, open_dune, play, resume, score, stack_at, stacks, the_339, try_again,
}

with test_tabs

fn count(tab: BrowserTab) -> Text { tab.texts(css(".replay p")).join("") }

const best_339: Str = `"best":339,"stars":["buried","words","par"],"best_drops":[23,12,0,23,6]`

// The best game is the 339, and these drops are under way.
fn open_with_339(drops: Str) -> BrowserTab {
  resume("\"2027-03-01 dawn\":\{\"drops\":[{drops}],{best_339}}")
}

test "the best game outlasts Try again and a reload, and watching it leaves my game alone" {
  set_time_limit(120s)
  tab = open_tab("/")
  play(tab, the_339)
  try_again(tab)
  play(tab, "A2")
  tab.reload()
  saved = tab.stored(:local, "progress")
  tab.click("Watch best")
  expect count(tab) == "Drop 0 of 5" and score(tab) == "0, Best 339" and tab.is_disabled("Back")
  expect tab.texts(css(".mirage :is(h2, p)"))
    == ["Mirage: T on D5", "8 topples, 7 off the edge, 186 points"]
  expect stack_at(tab, "A2") == "A2: O on T" and tab.count(css(".welcome")) == 0
  expect tab.texts(css(".hand .tile")) == ["T", "K", "R", "A", "I"]
  for at, points in [186, 319, 319, 329, 339] {
    next_drop(tab)
    expect count(tab) == "Drop {at + 1} of 5" and score(tab) == "{points}, Best 339"
  }

  expect tab.is_disabled("Next drop") and tab.count(css(".result-card")) == 0
  expect tab.texts(css(".ledger dd")) == ["18", "28", "22"] and tab.count(css(".finds li")) == 9
  expect tab.texts(css(".mirage p")) == ["That's the replay's last drop."]
  tab.click("Back")
  expect score(tab) == "329, Best 339" and not is_playing(tab)

  screen = tab.screen()
  for key in ["r", "u", "h"] { tab.press(key) }
  for _ in 0..2 { tab.click(cell("C3")) }
  expect tab.screen() == screen and ["Undo", "Reset", "Hint"].all(name => tab.is_disabled(name))
  tab.click("Close")
  expect count(tab) == "" and stack_at(tab, "A2") == "A2: T on O on T"
  expect tab.count(css(".hand .tile")) == 4 and tab.stored(:local, "progress") == saved
}

test "a replay leaves a Reset undoable" {
  tab = open_with_339("23,12,0,23,6")
  tab.press("r")
  tab.click("Watch best")
  for key in ["u", "r"] { tab.press(key) }
  tab.click("Close")
  tab.click("Undo")
  expect tab.texts(css(".result-card strong")) == ["339 points"]
}

test "Play from here makes the drops so far my game, and ends the offer to undo a Reset" {
  tab = open_with_339("23,12,0,23,6")
  tab.press("r")
  tab.click("Watch best")
  expect tab.is_disabled("Play from here")

  // The second drop is still playing out.
  for _ in 0..2 { tab.click("Next drop") }
  tab.click("Play from here")
  expect count(tab) == "" and not is_playing(tab) and score(tab) == "319, Best 339"
  expect tab.texts(css(".hand .next")) == ["R"]
  tab.click("Undo")
  expect score(tab) == "186, Best 339"
}

test "Undo doesn't bring back the game that Play from here replaced" {
  tab = open_tab("/")
  fresh = stacks(tab)
  play(tab, "D5 C3")
  tab.click("Reset")
  play(tab, "A2 A2 A1 B1")
  for button in ["Watch best", "Next drop", "Play from here"] { tab.click(button) }
  expect score(tab) == "186, Best 319"
  tab.click("Undo")
  expect stacks(tab) == fresh and tab.count(css(".hand .tile")) == 5
  expect score(tab) == "0, Best 319" and tab.is_disabled("Undo")
}

test "there's nothing to watch until a drop has been seen to score" {
  tab = open_tab("/")
  play(tab, "A2")
  tab.click("Undo")
  tab.click(cell("D5"))
  expect not tab.is_visible("Watch best")
  tab.click(cell("D5"))
  expect tab.is_visible("Watch best")

  // The drop that's playing out is part of the best game by now.
  tab.click(cell("C3"))
  tab.click("Watch best")
  expect count(tab) == "Drop 0 of 2" and score(tab) == "0, Best 319" and not is_playing(tab)
}

test "an older save's game is its best game, even if it's reset at once" {
  tab = resume(`"2027-03-01 dawn":{"drops":[23,12,24],"best":319,"stars":["buried","words"]}`)
  expect tab.is_visible("Watch best")
  tab.press("r")
  tab.reload()
  tab.click("Watch best")
  expect count(tab) == "Drop 0 of 2"

  // Letters are left at its end, but no stack has a preview.
  for _ in 0..2 { next_drop(tab) }
  tab.hover(cell("B2"))
  expect score(tab) == "319, Best 319" and tab.texts(css(".mirage h2")) == ["Mirage"]
}

test "a replay's drop plays out to its end, whatever another tab plays meanwhile" {
  set_time_limit(120s)
  tab = resume(`"2027-03-01 dawn":{"drops":[12],"best":70}`)
  other = open_tab("/")
  tab.set_frame_rate(4)
  tab.click("Watch best")
  tab.click("Next drop")
  expect score(tab) == "0, Best 70"
  other.press("r")
  play(other, "D5 C3")
  wait(10ms)
  expect is_playing(tab) and count(tab) == "Drop 1 of 1"
  expect becomes_true(20s, () => not is_playing(tab)) and score(tab) == "70, Best 319"
  tab.click("Close")
  expect score(tab) == "319, Best 319"
}

test "Back, Close and Escape each stop a drop that's playing out" {
  tab = open_with_339("5")
  tab.click("Watch best")
  tab.click("Next drop")
  expect is_playing(tab)
  way = each("Back", "Close", "escape")
  if way == "escape" { tab.press(way) } else { tab.click(way) }
  expect not is_playing(tab) and score(tab) == "0, Best 339"
  expect count(tab) == if way == "Back" { "Drop 0 of 5" } else { "" }
}

test "another dune or day closes a replay, but the open dune's tab and the help don't" {
  tab = open_with_339("")
  tab.click("Watch best")
  open_dune(tab, "dawn")
  for key in ["?", "escape"] { tab.press(key) }
  expect count(tab) == "Drop 0 of 5"
  tab.click("Next drop")
  if each(true, false) { tab.click("Previous day") } else { open_dune(tab, "noon") }
  expect count(tab) == "" and score(tab) == "0" and tab.count(css(".hand .tile")) == 5
}

test "a hint waits behind a replay, and Play from here ends it" {
  tab = open_with_339("")
  tab.click("Hint")
  for (button, marks) in [("Close", 2), ("Play from here", 0)] {
    tab.click("Watch best")
    tab.click("Next drop")
    expect tab.count(css(".hint, .tracks")) == 0
    tab.click(button)
    expect tab.count(css(".hint, .tracks")) == marks
  }
}

test "a replay works by keyboard, and one Enter too many does nothing" {
  tab = open_with_339("5")
  tab.press_in("Watch best", "enter")
  for _ in 0..6 { tab.press("enter") }
  expect count(tab) == "Drop 5 of 5"
  tab.press("tab")
  for _ in 0..6 { tab.press("enter") }
  expect count(tab) == "Drop 0 of 5"

  // Enter on a stack drops nothing, and Escape works from there too.
  for key in ["up", "enter", "enter", "escape"] { tab.press_in(cell("C2"), key) }
  expect tab.is_focused("Watch best") and tab.count(css(".hand .tile")) == 4
  for key in ["enter", "enter", "tab", "tab", "enter"] { tab.press(key) }
  expect score(tab) == "186, Best 339" and count(tab) == "" and tab.is_focused(cell("C3"))
  expect tab.texts(css(".mirage h2")) == ["Mirage: K on C3"]
}
