import test_tabs { css, open_tab, role }
import ./player { drop_on }

with test_tabs

test "the help opens and closes, and keys pressed in it don't touch the game" {
  tab = open_tab("/")
  drop_on(tab, "A2")
  tab.click("How to play")
  expect tab.has_text(role(:dialog), "score 10, 30 and 60")
  expect tab.has_text(role(:dialog), "after Reset or Try again, Undo brings back all of your drops")
  for topic in ["Watch best replays", "Play from here", "Challenge a friend", "counts as a hint"] {
    expect tab.has_text(role(:dialog), topic)
  }

  expect tab.has_text(role(:dialog), "Finish puts your last letters away")
  tab.click(css("summary"))
  expect tab.texts(css("dialog details *")).has("Finish") and tab.texts(css("dialog kbd")).has("F")

  for key in ["r", "f"] { tab.press(key) }
  tab.click("Play")
  expect tab.count(role(:dialog)) == 0 and tab.count(css(".hand .tile")) == 4
  tab.press("?")
  expect tab.count(role(:dialog)) == 1
  tab.press("escape")
  expect tab.count(role(:dialog)) == 0
}
