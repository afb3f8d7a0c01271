import test_tabs { css, open_tab }
import ./player { cell }

with test_tabs

test "the page fits a phone, a tablet and a laptop, and the mirage is never under the dune" {
  tab = open_tab("/")
  for (width, height) in [(320, 640), (390, 800), (768, 1024), (1024, 768), (1280, 720)] {
    tab.resize(width, height)
    tab.hover(cell("D5"))
    expect not tab.overflows_horizontally(css("html"))
    expect not tab.overflows_horizontally(css(".panel"))
    expect not tab.bounding_box(css(".mirage")).overlaps(tab.bounding_box(css(".cells")))
  }
}

test "the first screen says what to do, until the player does it" {
  tab = open_tab("/")
  expect tab.count(css(".welcome")) == 1
  tab.click(cell("A2"))
  tab.hover(css("h1"))
  expect tab.count(css(".welcome")) == 0
}

test "nothing that a person does at random breaks the page" {
  set_time_limit(360s)
  tab = open_tab(each("/", "/?game=60-dawn-usila"))
  tab.set_frame_rate(4)
  tab.run_random_steps(80)
}
