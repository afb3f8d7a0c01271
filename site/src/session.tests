import test_tabs { BrowserTab, css, open_tab, wait }
import ./player {
  cell, date, drop_on, is_playing, open_dune, play, resume, resume_in, save_of, score, stack_at,
  stars_on_tabs, the_339, try_again,
}

with test_tabs

fn earned(tab: BrowserTab) -> List<Bool> {
  List.filled_by(3, at => tab.count(css(".scoreboard li:nth-child({at + 1}) .earned")) == 1)
}

test "the goals are stated, and each earns its own star, but not before it's been seen" {
  set_time_limit(120s)
  tab = open_tab("/")
  expect tab.texts(css(".scoreboard li")) == [
    "Boom the buried word R U I N S Your first drop can do it, in row 4.",
    "Boom 5 words (0 so far)",
    "Match the fox's 339",
  ]

  tab.click(cell("D5"))
  expect earned(tab) == [false, false, false] and score(tab) == "0"
  tab.click(cell("D5"))
  expect earned(tab) == [true, false, false] and score(tab) == "186, Best 186"
  for name in ["C3", "A1", "D5"] { drop_on(tab, name) }
  expect earned(tab) == [true, true, false] and tab.is_visible("(8 so far)")
  drop_on(tab, "B2")
  expect score(tab) == "339, Best 339" and stars_on_tabs(tab) == [3, 0, 0]
}

test "the clue says when a gem is gone, and when the word is out" {
  tab = open_tab("/")

  // This makes NOT in row 4, which takes the gem N. There's a plain one in B2.
  drop_on(tab, "E4")
  expect tab.texts(css(".clue")) == ["A gem is gone. A plain tile will do."]
  tab.click("Undo")
  drop_on(tab, "D5")
  expect tab.texts(css(".clue")) == ["Uncovered!"]
}

test "the buried word earns its star whichever tiles spell it" {
  set_time_limit(120s)
  tab = open_tab("/")
  for _ in 0..57 { tab.click("Previous day") }
  open_dune(tab, "dusk")
  expect date(tab) == "No. 3 · Jan 3, 2027"

  // This spells STORM with a plain T, and then four more words.
  play(tab, "A1")
  expect tab.texts(css(".finds li.buried")) == ["STORM 180"]
  expect tab.texts(css(".clue")) == ["Uncovered!"] and earned(tab)[0]
}

test "Reset keeps the stars and the best score" {
  tab = open_tab("/")
  drop_on(tab, "D5")
  tab.click("Reset")
  drop_on(tab, "C3")
  expect score(tab) == "70, Best 186" and earned(tab) == [true, false, false]
}

test "Undo takes back a Reset all at once, and then one drop at a time" {
  tab = open_tab("/")
  play(tab, "D5 C3")
  played = tab.screen()
  for _ in 0..2 { tab.press("r") }
  expect score(tab) == "0, Best 319" and tab.is_enabled("Undo") and tab.is_disabled("Reset")
  tab.press("u")
  expect not is_playing(tab) and tab.screen() == played and score(tab) == "319, Best 319"
  tab.click("Undo")
  expect score(tab) == "186, Best 319"
  tab.click("Undo")
  expect score(tab) == "0, Best 319" and tab.is_disabled("Undo")
}

test "Undo after Try again brings back the result card, until a reload" {
  tab = open_tab("/")
  play(tab, the_339)
  try_again(tab)
  tab.click("Undo")
  expect tab.texts(css(".result-card strong")) == ["339 points"] and stars_on_tabs(tab) == [3, 0, 0]
  try_again(tab)
  tab.reload()
  expect tab.is_disabled("Undo")
}

test "holding U counts as one press" {
  tab = open_tab("/")
  play(tab, the_339)
  tab.press("r")
  for left in [List<Text>(), ["I"]] {
    tab.key_down("u")
    for _ in 0..8 { tab.key_repeat("u") }
    tab.key_up("u")
    expect tab.texts(css(".hand .tile")) == left
    expect score(tab) == if left.is_empty() { "339, Best 339" } else { "329, Best 339" }
  }
}

// The Reset comes while the second drop is still playing out.
fn open_and_reset() -> BrowserTab {
  tab = open_tab("/")
  play(tab, "D5")
  tab.click(cell("C3"))
  tab.click("Reset")
  tab
}

test "a drop after a Reset gives up the old game" {
  tab = open_and_reset()
  play(tab, "A2")
  tab.click("Undo")
  expect stack_at(tab, "A2") == "A2: O on T" and score(tab) == "0, Best 319"
  expect tab.is_disabled("Undo")
}

test "so does opening another dune or day" {
  tab = open_and_reset()
  is_by_day = each(true, false)
  for (button, stage) in [("Previous day", "noon"), ("Today", "dawn")] {
    if is_by_day { tab.click(button) } else { open_dune(tab, stage) }
    tab.press("u")
    expect tab.is_disabled("Undo")
  }
}

test "so does another tab's drop on this dune, even if it's taken back" {
  tab = open_and_reset()
  other = open_tab("/")
  play(other, "A2")
  wait(10ms)
  other.click("Undo")
  wait(10ms)
  expect tab.is_disabled("Undo")
}

test "so does a better score from play that this tab didn't see" {
  tab = open_and_reset()
  tab.store(:local, "progress", (tab.stored(:local, "progress") else never).replace("319", "330"))
  wait(10ms)
  expect tab.is_disabled("Undo")
}

test "hints, choosing the open dune and another tab's play elsewhere leave a Reset undoable" {
  tab = open_and_reset()
  tab.click("Hint")
  open_dune(tab, "dawn")
  other = open_tab("/")
  other.click("Hint")
  open_dune(other, "noon")
  play(other, "C3")
  wait(10ms)
  tab.click("Undo")
  expect score(tab) == "319, Best 319"
}

test "a reload in the middle of a drop keeps it, and comes back to the same dune" {
  tab = open_tab("/")
  open_dune(tab, "noon")
  tab.click(cell("C3"))
  tab.reload()
  expect tab.texts(css(".hand .tile")) == ["T", "N", "A", "O"]
  expect tab.is_visible("Match the fox's 304")
}

test "each dune has its own game, and leaving one stops its avalanche" {
  tab = open_tab("/")
  tab.click(cell("D5"))
  open_dune(tab, "dusk")
  expect not is_playing(tab) and score(tab) == "0" and tab.is_disabled("Undo")
  expect tab.texts(css(".hand .tile")) == ["A", "E", "A", "E", "E"]
  expect tab.has_text(css(".clue"), "Your first 3 drops") and stars_on_tabs(tab) == [1, 0, 0]
  open_dune(tab, "dawn")
  expect score(tab) == "186, Best 186"
}

test "two tabs play one game, even if one undoes a drop that the other is playing out" {
  first = open_tab("/")
  second = open_tab("/")
  first.click(cell("D5"))
  wait(100ms)
  expect is_playing(first) and score(second) == "186, Best 186"
  second.click("Undo")
  wait(100ms)
  expect not is_playing(first) and score(first) == "0, Best 186"
}

test "a saved game that's damaged is started afresh, and one that's too long is cut short" {
  tab = resume(`"2027-03-01 dawn":{"drops":[99]}`)
  expect tab.texts(css(".hand .tile")).size == 5
  resume_in(tab, `"2027-03-01 dawn":{"drops":[23,12,0,23,6,1,1]}`)
  tab.click("Undo")
  expect tab.texts(css(".hand .tile")) == ["I"]
}

test "one damaged record doesn't take the other dunes' stars and games with it" {
  damaged = `"2027-02-28 dusk":{"drops":[99]},"2027-03-01 dawn":{"drops":[23],"best":186,"stars":["buried"]}`
  tab = resume(damaged)
  expect score(tab) == "186, Best 186" and stars_on_tabs(tab) == [1, 0, 0]

  // They outlast the next save too, and the text that couldn't all be read is set aside.
  open_dune(tab, "noon")
  tab.click(cell("C3"))
  tab.reload()
  open_dune(tab, "dawn")
  expect score(tab) == "186, Best 186" and stars_on_tabs(tab)[0] == 1
  expect tab.stored(:local, "progress.replaced") == save_of(damaged)
}

test "the game goes on when nothing can be saved" {
  tab = open_tab("/")
  tab.set_storage_full(true)
  drop_on(tab, "C3")
  drop_on(tab, "A1")
  expect tab.texts(css(".hand .tile")) == ["R", "A", "I"]
}

// Holds a key for two seconds, as a keyboard repeats it.
fn hold(tab: BrowserTab, key: Str) {
  tab.key_down(key)
  for _ in 0..8 {
    wait(250ms)
    tab.key_repeat(key)
  }

  tab.key_up(key)
}

type Slip = twice | drummed | held | twice_and_held

fn press_clumsily(tab: BrowserTab, key: Str, slip: Slip) {
  if slip == :held { return hold(tab, key) }
  tab.press(key)
  for _ in 0..if slip == :drummed { 4 } else { 1 } {
    wait(110ms)
    if slip == :twice_and_held { hold(tab, key) } else { tab.press(key) }
  }
}

test "whichever keys reset and undo, doubling the first or holding either doesn't lose the game" {
  set_time_limit(240s)
  (button, key) = each(
    ("Try again", "enter"),
    ("Try again", "space"),
    ("Reset", "enter"),
    ("Reset", "space"),
    ("Try again", "r"),
  )
  tab = resume(`"2027-03-01 dawn":{"drops":[23,12,0,23,6]}`)
  tab.set_frame_rate(4)
  for slip in Slip.all {
    for undo_key in ["u", "enter", "space"] {
      tab.focus(button)
      press_clumsily(tab, key, slip)
      expect (slip, tab.count(css(".hand .tile"))) == (slip, 5)
      tab.focus("Undo")
      hold(tab, undo_key)
      expect (undo_key, score(tab)) == (undo_key, "339, Best 339")
    }
  }
}
