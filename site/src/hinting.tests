import test_tabs { css, open_tab }
import ./player { copied_result, drop_on, open_dune, play, stars_on_tabs, the_339, try_again }

with test_tabs

test "following the hints earns all three stars on the hardest dune" {
  set_time_limit(120s)
  tab = open_tab("/")
  open_dune(tab, "dusk")
  for _ in 0..5 {
    expect tab.count(css(".tracks")) == 0
    tab.click("Hint")
    (marked, _) = tab.name_of(css("button:has(.tracks)")).cut(':')
    expect tab.is_visible("A fox's tracks lead to {marked}.")
    drop_on(tab, marked)
  }

  expect stars_on_tabs(tab) == [0, 0, 3] and tab.is_disabled("Hint")
}

test "someone who finds the whole trail unaided isn't marked as having had a hint" {
  tab = open_tab("/")
  play(tab, the_339)
  tab.press("h")
  expect copied_result(tab) == "The Booming Dune No. 60\n★★★ Dawn 339\n☆☆☆ Noon 0\n☆☆☆ Dusk 0"
}

test "off the trail, a hint counts down the drops to undo, and goes when the dune is left" {
  tab = open_tab("/")
  for name in ["A2", "A3"] { drop_on(tab, name) }
  tab.click("Hint")
  expect tab.is_visible("Undo 2 drops to pick up the fox's tracks.")
  tab.click("Undo")
  expect tab.is_visible("Undo 1 drop to pick up the fox's tracks.")
  tab.click("Undo")
  expect tab.is_visible("A fox's tracks lead to D5.")
  open_dune(tab, "noon")
  expect tab.count(css(".hint, .tracks")) == 0
}

test "a hint outlasts a Reset and a press on the open dune's tab, but not another day or a reload" {
  tab = open_tab("/")
  play(tab, "D5")
  for button in ["Hint", "Reset"] { tab.click(button) }
  open_dune(tab, "dawn")
  expect tab.is_visible("A fox's tracks lead to D5.")
  if each(true, false) { tab.click("Previous day") } else { tab.reload() }
  expect tab.count(css(".hint, .tracks")) == 0
}

test "a hint is free on a dune that has all three stars" {
  tab = open_tab("/")
  play(tab, the_339)
  try_again(tab)
  tab.click("Hint")
  expect tab.is_visible("A fox's tracks lead to D5.")
  play(tab, the_339)
  expect copied_result(tab).lines()[1] == "★★★ Dawn 339"
}

test "a hint before the third star is marked, and a free one leaves the mark" {
  tab = open_tab("/")
  for _ in 0..2 {
    play(tab, "D5")
    tab.click("Hint")
    play(tab, "C3 A1 D5 B2")
    expect copied_result(tab).lines()[1] == "★★★ Dawn 339 (with hints)"
    tab.click("Try again")
  }
}
