import clock { FakeClock }
import test_tabs { BrowserTab, css, open_tab, wait }
import ./player { cell }

// A clock that's on the first of these days of March 2027, and moves to the next every minute.
fn wandering(days: [Int]) -> FakeClock {
  var fake = FakeClock.new()
  fake.ms += (24h * (days[0] - 1)).ms()
  for at in 1..days.size {
    fake.jump_after(1m * at - 30s, 24h * (days[at] - days[at - 1]))
  }

  fake
}

fn shows_march(tab: BrowserTab, day: Int) -> Bool {
  tab.texts(css(".date")) == ["No. {59 + day} · Mar {day}, 2027"]
}

test "when the clock goes back, the game stays open and there's a way to today"
    with test_tabs, Clock = wandering([5, 1, 5]) {
  tab = open_tab("/")
  tab.double_click(cell("C3"))
  wait(1m)
  expect shows_march(tab, 5) and tab.count(css(".hand .tile")) == 4 and tab.is_disabled("Next day")
  tab.click(each("Previous day", "Today"))
  expect shows_march(tab, 1) and tab.count(css(".hand .tile")) == 5

  wait(1m)
  tab.click("Today")
  expect shows_march(tab, 5) and tab.count(css(".hand .tile")) == 4
}
