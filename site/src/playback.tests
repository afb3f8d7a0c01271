import test_tabs { becomes_true, css, open_tab, wait }
import ./player { cell, is_playing, stack_at }

with test_tabs

test "the ledger adds up all through an avalanche, and no word is listed before it ends" {
  set_time_limit(120s)
  tab = open_tab("/")
  tab.set_frame_rate(4)
  tab.click(cell("D5"))
  while is_playing(tab) {
    counts = tab.texts(css(".ledger dd")).map(count => count.to_int() else never)
    expect tab.texts(css(".ledger h2")) == ["All {counts.sum()} letters"]
    expect tab.count(css(".finds li")) == 0
    wait(250ms)
  }

  expect tab.texts(css(".finds li")) == ["RUINS 168", "ATE 18"]
}

test "an echo's word isn't listed until the first has blown away" {
  tab = open_tab("/")
  tab.set_frame_rate(4)
  tab.click(cell("C3"))
  expect tab.count(css(".finds li")) == 0
  expect becomes_true(5s, () => tab.texts(css(".finds li")) == ["LOT 10"])
  expect becomes_true(5s, () => tab.count(css(".finds li")) == 2)
}

test "a second click during an avalanche skips to its end, and drops nothing" {
  tab = open_tab("/")
  tab.double_click(cell("D5"))
  expect not is_playing(tab) and tab.texts(css(".hand .tile")) == ["K", "R", "A", "I"]
  expect tab.texts(css(".finds li")) == ["RUINS 168", "ATE 18"]
}

test "Undo in the middle of an avalanche stops it, and puts everything back" {
  tab = open_tab("/")
  tab.set_frame_rate(4)
  tab.click(cell("D5"))
  wait(1s)
  expect is_playing(tab)
  tab.click("Undo")
  expect not is_playing(tab)
  wait(5s)
  expect stack_at(tab, "D5") == "D5: L on G on W"
  expect tab.texts(css(".ledger dd")) == ["63", "0", "0"]
}

test "a drop plays out for someone who asks for less motion" {
  tab = open_tab("/")
  tab.set_reduced_motion(true)
  tab.click(cell("C3"))
  expect is_playing(tab)
  expect becomes_true(5s, () => tab.count(css(".finds li")) == 2 and not is_playing(tab))
}
