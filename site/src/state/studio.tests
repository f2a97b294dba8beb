import test_tabs { open_tab }
import ../helpers { drawn_orbit, rod_count }

with test_tabs

test "Undo brings back the work that a flower from the shelf replaced" {
  tab = open_tab("/")
  tab.type("Size", "300")
  tab.type("Squeeze", "50")
  tab.click("Daisy")
  tab.click("Daisy")
  tab.press("ctrl+z")
  expect rod_count(tab) == 6 and drawn_orbit(tab) == "translate(0 0) rotate(0) 150 by 300"
  tab.press("ctrl+z")
  expect tab.value("Squeeze") == "0" and tab.value("Size") == "300"
  tab.press("ctrl+shift+z")
  expect tab.value("Squeeze") == "50"
  tab.click("Round")
  expect tab.is_disabled("Redo")
}
