import test_tabs { open_tab }
import ./player { drop_on }

with test_tabs

test "the sound stays off after a reload" {
  tab = open_tab("/")
  tab.click("Turn sound off")
  tab.reload()
  drop_on(tab, "C3")
  tab.click("Turn sound on")
  expect tab.is_visible("Turn sound off")
}
