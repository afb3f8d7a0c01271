import test_tabs { BrowserTab, css, open_tab, wait }
import ./player { Device, date, play }

with test_tabs, LocalDate = Device { today: "2027-03-05" }

fn march(day: Int) -> Text { "2027-03-{day.zero_pad(2)}" }

// The page looks at the date now and then.
fn set_clock_to(day: Int) {
  LocalDate.today = march(day)
  wait(21s)
}

fn shows_march(tab: BrowserTab, day: Int) -> Bool {
  date(tab) == "No. {59 + day} · Mar {day}, 2027"
}

test "when the clock goes back, the game stays open and there's a way to today" {
  tab = open_tab("/")
  play(tab, "C3")
  set_clock_to(1)
  expect shows_march(tab, 5) and tab.count(css(".hand .tile")) == 4 and tab.is_disabled("Next day")
  tab.click(each("Previous day", "Today"))
  expect shows_march(tab, 1) and tab.count(css(".hand .tile")) == 5

  set_clock_to(5)
  tab.click("Today")
  expect shows_march(tab, 5) and tab.count(css(".hand .tile")) == 4
}

// Back and forward, by one day, by two and by many.
const todays = [20, 19, 17, 9, 10, 12, 28, 11, 11, 5, 25, 2]

test "wherever the clock goes, each of the day's buttons works or isn't offered" {
  set_time_limit(180s)
  button = each("Previous day", "Next day", "Today")
  LocalDate.today = march(todays[0])
  tab = open_tab("/")
  var shown = todays[0]
  for today in todays[1..] {
    set_clock_to(today)
    expect shows_march(tab, shown) and tab.is_enabled("Previous day")
    expect tab.is_enabled("Next day") == (shown < today)
    expect tab.is_visible("Today") == (shown != today)
    if not tab.is_visible(button) or tab.is_disabled(button) { continue }

    // Each arrow leads to the nearest day that has come, in its direction.
    days_so_far = List.filled_by(today, at => at + 1)
    shown = match button {
      "Previous day" => days_so_far.last_where(day => day < shown) else never
      "Next day" => days_so_far.first_where(day => day > shown) else never
      else => today
    }

    tab.click(button)
    expect shows_march(tab, shown)
  }
}
