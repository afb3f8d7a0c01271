import test_tabs { css, open_tab }
import ./grid { name_of }
import ./player {
  card, cell, challenge, copied_result, drop_on, ledger, open_dune, play, resume, stack_at,
  try_again, wait_for_card,
}

with test_tabs

test "the card comes after the last drop has played out, and leads on to the next dune" {
  tab = resume(`"2027-03-01 dawn":{"drops":[23,12,0,23]},"2027-02-28 dusk":{"stars":["par"]}`)
  tab.click(cell("B2"))
  expect card(tab).is_empty()
  tab.click(cell("B2"))
  expect card(tab)
    == ["Dawn is over", "339 points", "You matched the fox.", "That's 2 days in a row with a star."]
  expect tab.name_of(css(".result-card .stars")) == "3 stars"
  wait_for_card()
  tab.click("On to Noon")
  expect card(tab).is_empty()
    and tab.is_visible("Match the fox's 304")
    and tab.is_focused(cell("C3"))
}

test "a poor game is told what it missed, and can be tried again" {
  tab = resume(`"2027-03-01 dawn":{"drops":[5,10,11,13,24]}`)
  expect card(tab)
    == ["Dawn is over", "0 points", "The fox scored 339 more.", "RUINS stayed buried this time."]
  try_again(tab)
  expect card(tab).is_empty() and stack_at(tab, "A2") == "A2: O on T"
  expect tab.texts(css(".mirage h2")) == ["Mirage"]
}

test "a game that beats the fox is told by how much, even if the word stayed buried" {
  tab = open_tab("/")
  play(tab, "A5 D4 D2 B3 A1")
  expect card(tab) == [
    "Dawn is over",
    "676 points",
    "You outfoxed the fox by 337.",
    "RUINS stayed buried this time.",
  ]
  expect tab.name_of(css(".result-card .stars")) == "2 stars"
  expect ledger(tab) == ["All 68 letters", "17", "36", "15"]
  expect challenge(tab).ends_with("?game=60-dawn-usil")
}

test "an earlier day's Dusk leads on to no other dune, and says nothing of midnight" {
  set_time_limit(120s)
  tab = open_tab("/")
  for _ in 0..59 { tab.click("Previous day") }
  open_dune(tab, "dusk")
  play(tab, "C2 B4 B2 C1 A2")
  expect card(tab) == ["Dusk is over", "231 points", "You matched the fox."]
  expect tab.texts(css(".result-card button")) == ["Try again", "Copy result", "Challenge a friend"]
  expect copied_result(tab) == "The Booming Dune No. 1\n☆☆☆ Dawn 0\n☆☆☆ Noon 0\n★★★ Dusk 231"
}

test "after Try again, Enter and the arrows go on from the stack that has the focus" {
  tab = resume(`"2027-03-01 dawn":{"drops":[23,12,0,23]}`)
  tab.focus(cell("B1"))
  for key in ["down", "enter", "enter"] { tab.press(key) }
  tab.press_in("Try again", "enter")
  expect tab.is_focused(cell("C3")) and tab.texts(css(".mirage h2")) == ["Mirage: T on C3"]
  tab.press("right")
  expect tab.is_focused(cell("D3"))
}

test "a click that comes too late to skip the last drop doesn't throw the game away" {
  tab = resume(`"2027-03-01 dawn":{"drops":[5,10,11,13]}`)

  // Try again is about to appear over B4.
  drop_on(tab, "B4")
  tab.pointer_down()
  tab.pointer_up()
  expect card(tab).first() == "Dawn is over"
}

test "wherever the last letter lands, a click that's meant for the dune doesn't press the card" {
  set_time_limit(240s)
  tab = resume(`"2027-03-01 dawn":{"drops":[5,10,11,13]}`)
  for (width, height) in [(1280, 800), (390, 800)] {
    tab.resize(width, height)
    for at in 0..25 {
      // The first click drops, the second skips, and the third is one too many.
      tab.hover(cell(name_of(at)))
      for _ in 0..3 {
        tab.pointer_down()
        tab.pointer_up()
      }

      expect card(tab).first() == "Dawn is over" and tab.copied() is none
      tab.press("u")
    }
  }
}

test "the copied result has each dune's best, and owns up to hints" {
  tab = resume(
    `"2027-03-01 dawn":{"best":186,"stars":["buried"]},"2027-03-01 dusk":{"drops":[10,16,16,3]}`
  )
  tab.click("Hint")
  drop_on(tab, "C4")
  expect tab.is_visible("The wind brings three new dunes at midnight.")
  expect copied_result(tab)
    == "The Booming Dune No. 60\n★☆☆ Dawn 186\n☆☆☆ Noon 0\n★★★ Dusk 347 (with hints)"
}

expect verdict(350, 339) == "You outfoxed the fox by 11."

test "a mended streak counts the days after the open one too" {
  set_time_limit(120s)
  streak_of_three = "That's 3 days in a row with a star."
  tab = open_tab("/")
  play(tab, "D5")
  for _ in 0..2 { tab.click("Previous day") }
  play(tab, "B1")
  tab.click("Next day")
  play(tab, "A3")
  tab.click("Finish")
  expect card(tab)[1] == "166 points" and card(tab).last() == streak_of_three
  for button in ["Previous day", "Today"] {
    tab.click(button)
    tab.click("Finish")
    expect card(tab).last() == streak_of_three
  }

  for _ in 0..3 { tab.click("Previous day") }
  play(tab, "A1")
  tab.click("Finish")
  expect card(tab)[1] == "0 points" and tab.count(css(".streak")) == 0
}
