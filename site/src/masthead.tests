import test_tabs { css, open_tab }
import ./player { cell, date, is_playing, stars_on_tabs }

with test_tabs

test "an earlier day has its own dunes and stars, and tomorrow's can't be seen" {
  tab = open_tab("/")
  expect date(tab) == "No. 60 · Mar 1, 2027" and tab.is_disabled("Next day")
  expect not tab.is_visible("Today")
  tab.click(cell("D5"))
  tab.click("Previous day")
  expect date(tab) == "No. 59 · Feb 28, 2027" and not is_playing(tab)
  expect tab.name_of(css(".gems")) == "SHADE"
  expect stars_on_tabs(tab) == [0, 0, 0] and tab.is_disabled("Undo")
  tab.click("Today")
  expect tab.name_of(css(".gems")) == "RUINS" and stars_on_tabs(tab) == [1, 0, 0]
}

const rem = 16

// A layout has the least room just past the boundary where it begins. style.css lists them.
const layout_widths: List<Int> = [
  35 * rem + 1,  // Sideways
  44 * rem + 1,  // Narrow tablet, or sideways and no longer narrow
  52 * rem + 1,  // Tablet
  60 * rem + 1,  // Laptop
]

test "at any width, the title, the day, the tabs and the tools keep clear of one another" {
  set_time_limit(240s)
  height = each(1024, 390)
  tab = open_tab("/")

  // An earlier day has a Today button too.
  if each(false, true) { tab.click("Previous day") }

  widths = List.filled_by(30, at => 320 + 24 * at) + layout_widths + [720, 768, 820, 1280]
  for width in widths {
    tab.resize(width, height)
    boxes = tab.bounding_boxes(css("h1, .days > *, [role=tab], .tools button"))
    expect (width, boxes.filter(box => boxes.count(other => other.overlaps(box)) > 1))
      == (width, [])
    expect (width, tab.overflows_horizontally(css("html, h1, .stages, [role=tab]")))
      == (width, false)
  }
}
