import test_tabs { BrowserTab, css, open_tab }
import ./calendar { LocalDate }
import ./player { Device, cell, date, open_dune, play }

with test_tabs, LocalDate = Device { today: "2027-04-02" }

// Returns what the mirage said, having seen that the drop booms the same words.
fn preview_and_drop(tab: BrowserTab, name: Str) -> List<Text> {
  tab.hover(cell(name))
  forecast = tab.texts(css(".mirage :is(.summary, li)"))
  play(tab, name)
  expect tab.texts(css(".finds li")) == forecast[1..]
  forecast
}

test "dunes from April 1 are dealt and played with the longer list" {
  tab = open_tab("/")
  tab.click("Previous day")
  open_dune(tab, "noon")
  expect preview_and_drop(tab, "A3") == ["No topple, 2 off the edge, 10 points", "LEE 10"]
  expect tab.texts(css(".ledger dd"))[1..] == ["3", "2"] and tab.is_visible("Match the fox's 344")
  open_dune(tab, "dusk")
  expect tab.is_visible("Match the fox's 258")
}

test "earlier dunes keep their list, even when they're played in April" {
  set_time_limit(120s)
  tab = open_tab("/")
  for _ in 0..2 { tab.click("Previous day") }
  open_dune(tab, "dusk")
  expect preview_and_drop(tab, "B2")[4].starts_with("LET echo ×2")
  expect tab.texts(css(".score strong, .finds b")) == ["215", "MEN", "PEA", "MESA", "LET"]

  tab.click("Previous day")
  open_dune(tab, "noon")
  expect tab.is_visible("Match the fox's 340")

  for _ in 0..29 { tab.click("Previous day") }
  expect date(tab) == "No. 60 · Mar 1, 2027"
  [summary] = preview_and_drop(tab, "B2") else panic("no word booms")
  expect summary.starts_with("28 topples") and summary.ends_with("no word")
}
