// These wait for midnight on the page's own clock. A clock that's set back is in calendar.tests.
import test_tabs { css, open_blank_tab, wait }
import ./player { date, drop_on }

with test_tabs

test "the day is the player's own, and midnight doesn't take away a game" {
  set_time_limit(120s)
  tab = open_blank_tab()

  // It's just after eleven at night there.
  tab.set_time_zone("Pacific/Honolulu")
  tab.visit("/")
  expect date(tab) == "No. 59 · Feb 28, 2027"
  drop_on(tab, "C3")
  tab.hide()
  wait(61m)
  tab.show()
  expect date(tab) == "No. 59 · Feb 28, 2027" and tab.count(css(".hand .tile")) == 4
  tab.click("Today")
  expect date(tab) == "No. 60 · Mar 1, 2027" and tab.count(css(".hand .tile")) == 5
}

test "a drop made after midnight is saved with the day that's open" {
  set_time_limit(120s)
  tab = open_blank_tab()
  tab.set_time_zone("Pacific/Honolulu")
  tab.visit("/")
  tab.hide()
  wait(61m)
  tab.show()
  drop_on(tab, "C3")
  expect date(tab) == "No. 59 · Feb 28, 2027" and tab.count(css(".hand .tile")) == 4
  tab.click("Today")
  expect tab.count(css(".hand .tile")) == 5
  tab.click("Previous day")
  expect tab.count(css(".hand .tile")) == 4
}
