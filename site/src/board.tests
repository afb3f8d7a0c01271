import test_tabs { open_tab, wait }
import ./player { cell, paint_at, stack_at }

with test_tabs

test "a click drops the next letter on a stack" {
  tab = open_tab("/")
  expect stack_at(tab, "A2") == "A2: O on T"
  tab.click(cell("A2"))
  wait(1s)
  expect stack_at(tab, "A2") == "A2: T on O on T"
}

test "the canvas paints each stack at its height, with its top letter" {
  tab = open_tab("/")
  wait(100ms)

  // A2 has two tiles, so its top one is gold and centered on (98, 214). That's an O, which is
  // hollow, and there's only sand above it.
  expect paint_at(tab, 65.0, 214.0) == "#f8cf7e" and paint_at(tab, 98.0, 212.0) == "#f8cf7e"
  expect paint_at(tab, 65.0, 254.0) == "#e9d3a8" and paint_at(tab, 65.0, 172.0) != "#f59a4e"

  // A T lands on it, and has ink down its middle.
  tab.click(cell("A2"))
  wait(1s)
  expect paint_at(tab, 65.0, 172.0) == "#f59a4e" and paint_at(tab, 98.0, 195.0) == "#3a1d0c"
}
