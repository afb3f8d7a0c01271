import test_tabs { BrowserTab, css, open_tab, wait }
import ./player { cell, drop_on, is_playing, paint_at, stack_at, the_339, tops }

with test_tabs

// The top letters in one of the mirage's two pictures, in reading order and without bare cells.
fn pictured(tab: BrowserTab, selector: Str) -> Text { tab.texts(css(selector)).join("") }

test "the mirage shows the settled dune, its words and their points, and changes nothing" {
  tab = open_tab("/")
  tab.hover(cell("C3"))
  expect tab.texts(css(".mirage h2, .mirage .summary, .mirage li"))
    == ["Mirage: T on C3", "No topple, 3 off the edge, 70 points", "LOT 10", "OILS echo ×2 60"]
  expect pictured(tab, ".settled .tile") == "OALOM" + "OTOBW" + "HDTAU" + "TPNOS" + "ROOLS"
  expect pictured(tab, ".settled .word") == "LOT"
  expect pictured(tab, ".final .tile") == "OAEOM" + "OTRBW" + "HDCAU" + "TPEOS" + "RUSGI"
  expect stack_at(tab, "C3") == "C3: C on O" and tab.is_disabled("Undo")

  tab.hover(css("h1"))
  expect tab.texts(css(".mirage h2")) == ["Mirage"] and tab.count(css(".mirage .tile")) == 0
}

test "the mirage counts only this drop's losses, and colors each stack by its height" {
  tab = open_tab("/")
  drop_on(tab, "A1")

  // That drop lost two letters and raised B1 and A2 to three. The K would raise A3.
  tab.hover(cell("A3"))
  expect tab.texts(css(".mirage .summary")) == ["No topple, no word"]
  expect pictured(tab, ".final .height-3") == "ALM" + "OTOBW" + "KU" + "TPO" + "OL"
  expect pictured(tab, ".final .tile:not(.same)") == ""
    and pictured(tab, ".settled .tile:not(.same)") == "K"
}

test "each drop of a game ends just as its mirage did" {
  set_time_limit(120s)
  tab = open_tab("/")
  var promised = List<Text>()
  for name in the_339.words() {
    tab.hover(cell(name))
    final = pictured(tab, ".final .tile")
    promised.append(tab.texts(css(".mirage li")))
    drop_on(tab, name)
    expect tops(tab).replace("gem ", "").replace(" ", "") == final
    expect tab.texts(css(".finds li")) == promised
  }

  expect promised.size == 9
}

test "the canvas marks the stacks that would topple, and no others" {
  tab = open_tab("/")
  tab.hover(cell("A4"))
  wait(100ms)

  // A4 would topple onto B4, which has three. These points are just right of B4, B2 and C4.
  expect paint_at(tab, 266.0, 446.0) == "#ff6b4a"
  expect paint_at(tab, 266.0, 214.0) != "#ff6b4a" and paint_at(tab, 382.0, 446.0) != "#ff6b4a"
}

test "a finger aims with one tap, and drops with a second on the same stack" {
  tab = open_tab("/")
  tab.tap(cell("A2"))
  tab.tap(cell("B3"))
  expect tab.is_visible("Mirage: T on B3") and tab.is_visible("Tap it again to drop.")
  expect tab.is_disabled("Undo")
  tab.tap(cell("B3"))
  wait(500ms)
  expect stack_at(tab, "B3") == "B3: T on D on I" and stack_at(tab, "A2") == "A2: O on T"

  // The next letter needs its own two taps.
  tab.tap(cell("B3"))
  expect tab.is_visible("Mirage: K on B3") and not is_playing(tab)
}

test "the arrow keys aim, stop at the edge, and Enter drops once however long it's held" {
  tab = open_tab("/")
  tab.focus(cell("C3"))
  for key in ["left", "left", "left", "up"] { tab.press(key) }
  expect tab.is_visible("Mirage: T on A2") and tab.is_focused(cell("A2"))
  tab.key_down("enter")
  wait(500ms)
  tab.key_repeat("enter")
  tab.key_up("enter")
  expect stack_at(tab, "A2") == "A2: T on O on T" and tab.is_visible("Mirage: K on A2")
  tab.press("escape")
  expect tab.texts(css(".mirage h2")) == ["Mirage"]
}

test "a press that slides off its stack drops nothing" {
  tab = open_tab("/")
  tab.hover(cell("A2"))
  tab.pointer_down()
  tab.point_at(cell("C3"), 20.0, 20.0)
  tab.pointer_up()
  expect tab.is_disabled("Undo")
}
