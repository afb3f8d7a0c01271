// The shortcuts, and the guard against a key too many.
import test_tabs { BrowserTab, css, open_tab, wait }
import ./player { card, cell, drop_on, is_playing, play, resume, score, stack_at, the_339 }

with test_tabs

const saved_339: Str = `"2027-03-01 dawn":{"drops":[23,12,0,23,6]}`

test "each shortcut does what the help says" {
  tab = open_tab("/")
  tab.press("u")
  for name in ["A2", "A3", "B3"] { drop_on(tab, name) }
  tab.press("u")
  expect tab.count(css(".hand .tile")) == 3
  tab.press("r")
  expect tab.count(css(".hand .tile")) == 5
  tab.press("h")
  expect tab.is_visible("A fox's tracks lead to D5.")
  tab.press("m")
  expect tab.is_visible("Turn sound on")
}

test "holding U counts as one press" {
  tab = open_tab("/")
  play(tab, the_339)
  tab.press("r")
  for left in [List<Text>(), ["I"]] {
    tab.key_down("u")
    for _ in 0..8 { tab.key_repeat("u") }
    tab.key_up("u")
    expect tab.texts(css(".hand .tile")) == left
    expect score(tab) == if left.is_empty() { "339, Best 339" } else { "329, Best 339" }
  }
}

test "a second Enter or Space on Try again drops nothing, but one that comes later does" {
  key = each("enter", "space")
  tab = open_tab("/")
  fresh = stack_at(tab, "C3")
  play(tab, the_339)
  tab.press_in("Try again", key)
  wait(100ms)
  tab.press(key)
  expect stack_at(tab, "C3") == fresh and tab.count(css(".hand .tile")) == 5
  tab.click("Undo")
  expect card(tab).get(1) == "339 points"

  tab.press_in("Try again", key)
  wait(1s)
  tab.press(key)
  wait(100ms)
  tab.press(key)
  expect tab.texts(css(".hand .tile")) == ["K", "R", "A", "I"]
  expect tab.stored(:local, "progress")?.contains(`"drops":[12]`) == true
}

test "Try again by key holds off Enter and Space for half a second, and nothing else" {
  key = each("enter", "space")
  tab = resume(saved_339)
  tab.press_in("Try again", "enter")
  tab.press("right")
  wait(480ms)
  tab.press(key)
  expect tab.texts(css(".mirage h2")) == ["Mirage: T on D3"]
  wait(40ms)
  tab.key_down(key)
  tab.key_repeat(key)
  tab.key_up(key)
  expect is_playing(tab)

  tab.press("f")
  tab.press_in("Try again", key)
  tab.click(cell("A2"))
  expect is_playing(tab)
}

// Holds a key for two seconds, as a keyboard repeats it.
fn hold(tab: BrowserTab, key: Str) {
  tab.key_down(key)
  for _ in 0..8 {
    wait(250ms)
    tab.key_repeat(key)
  }

  tab.key_up(key)
}

type Slip = twice | drummed | held | twice_and_held

fn press_clumsily(tab: BrowserTab, key: Str, slip: Slip) {
  if slip == :held { return hold(tab, key) }
  tab.press(key)
  for _ in 0..if slip == :drummed { 4 } else { 1 } {
    wait(110ms)
    if slip == :twice_and_held { hold(tab, key) } else { tab.press(key) }
  }
}

test "whichever keys reset and undo, doubling the first or holding either doesn't lose the game" {
  set_time_limit(240s)
  (button, key) = each(
    ("Try again", "enter"),
    ("Try again", "space"),
    ("Reset", "enter"),
    ("Reset", "space"),
    ("Try again", "r"),
  )
  tab = resume(saved_339)
  tab.set_frame_rate(4)
  for slip in Slip.all {
    for undo_key in ["u", "enter", "space"] {
      tab.focus(button)
      press_clumsily(tab, key, slip)
      expect (slip, tab.count(css(".hand .tile"))) == (slip, 5)
      tab.focus("Undo")
      hold(tab, undo_key)
      expect (undo_key, score(tab)) == (undo_key, "339, Best 339")
    }
  }
}
