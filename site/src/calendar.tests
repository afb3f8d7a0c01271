import clock { FakeClock }
import test_tabs { BrowserTab, css, open_tab, wait }
import ./player { cell }

// A clock that's on the first of these days of March 2027, and moves to the next every minute.
fn wandering(days: [Int]) -> FakeClock {
  var fake = FakeClock.new()
  fake.ms += (24h * (days[0] - 1)).ms()
  for at in 1..days.size {
    fake.jump_after(1m * at - 30s, 24h * (days[at] - days[at - 1]))
  }

  fake
}

fn shows_march(tab: BrowserTab, day: Int) -> Bool {
  tab.texts(css(".date")) == ["No. {59 + day} · Mar {day}, 2027"]
}

test "when the clock goes back, the game stays open and there's a way to today"
    with test_tabs, Clock = wandering([5, 1, 5]) {
  tab = open_tab("/")
  tab.double_click(cell("C3"))
  wait(1m)
  expect shows_march(tab, 5) and tab.count(css(".hand .tile")) == 4 and tab.is_disabled("Next day")
  tab.click(each("Previous day", "Today"))
  expect shows_march(tab, 1) and tab.count(css(".hand .tile")) == 5

  wait(1m)
  tab.click("Today")
  expect shows_march(tab, 5) and tab.count(css(".hand .tile")) == 4
}

// Back and forward, by one day, by two and by many.
const todays = [20, 19, 17, 9, 10, 12, 28, 11, 11, 5, 25, 2]

test "wherever the clock goes, each of the day's buttons works or isn't offered"
    with test_tabs, Clock = wandering(todays) {
  set_time_limit(180s)
  button = each("Previous day", "Next day", "Today")
  tab = open_tab("/")
  var shown = todays[0]
  for today in todays[1..] {
    wait(1m)
    expect shows_march(tab, shown) and tab.is_enabled("Previous day")
    expect tab.is_enabled("Next day") == (shown < today)
    expect tab.is_visible("Today") == (shown != today)
    if not tab.is_visible(button) or tab.is_disabled(button) { continue }

    // Each arrow leads to the nearest day that has come, in its direction.
    days_so_far = List.filled_by(today, at => at + 1)
    shown = match button {
      "Previous day" => days_so_far.last_where(day => day < shown) else never
      "Next day" => days_so_far.first_where(day => day > shown) else never
      else => today
    }

    tab.click(button)
    expect shows_march(tab, shown)
  }
}
