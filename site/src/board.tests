import random
import test_tabs { css, open_tab, wait }
import ./player { cell, is_playing, paint_at, stack_at }

with test_tabs

test "a click drops the next letter on a stack" {
  tab = open_tab("/")
  expect stack_at(tab, "A2") == "A2: O on T"
  tab.click(cell("A2"))
  wait(1s)
  expect stack_at(tab, "A2") == "A2: T on O on T"
}

test "the canvas paints each stack at its height, with its top letter" {
  tab = open_tab("/")
  wait(100ms)

  // A2 has two tiles, so its top one is gold and centered on (98, 214). That's an O, which is
  // hollow, and there's only sand above it.
  expect paint_at(tab, 65.0, 214.0) == "#f8cf7e" and paint_at(tab, 98.0, 212.0) == "#f8cf7e"
  expect paint_at(tab, 65.0, 254.0) == "#e9d3a8" and paint_at(tab, 65.0, 172.0) != "#f59a4e"

  // A T lands on it, and has ink down its middle.
  tab.click(cell("A2"))
  wait(1s)
  expect paint_at(tab, 65.0, 172.0) == "#f59a4e" and paint_at(tab, 98.0, 195.0) == "#3a1d0c"
}

// Each of these ends with the focus on the dune.
const strokes: List<Text> = [
  "left", "right", "up", "down", "enter", "enter", "enter", "space", "space", "u", "h",
  "tab shift+tab", "shift+tab tab", "? escape",
]

test "with only a keyboard, the mirage is always of the stack that has the focus" {
  set_time_limit(240s)
  tab = open_tab("/")
  tab.press_in(cell("C3"), "up")
  var rng = random.new(1), games = 0
  while games < 4 {
    if tab.count(css(".result-card")) == 1 {
      tab.press_in(if games % 2 == 0 { "Try again" } else { css(".result-card .primary") }, "enter")
      games += 1

      // Until then, Enter and Space drop nothing after Try again.
      wait(600ms)
    } else {
      for key in strokes[rng.below(strokes.size)].words() { tab.press(key) }
      if is_playing(tab) { tab.press("enter") }
    }

    letter = tab.texts(css(".hand .next")).first() else continue
    (focused, _) = tab.name_of(css(".cells :focus")).cut(':')
    expect tab.texts(css(".mirage h2")) == ["Mirage: {letter} on {focused}"]
  }
}
