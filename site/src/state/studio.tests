import test_tabs { open_tab }
import ../helpers { drawn_orbit, rod_count }

with test_tabs

test "Undo brings back the work that a flower from the shelf replaced" {
  tab = open_tab("/")
  tab.type("Size", "300")
  tab.type("Squeeze", "50")
  tab.click("Daisy")
  tab.click("Daisy")
  tab.press("ctrl+z")
  expect rod_count(tab) == 6 and drawn_orbit(tab) == "translate(0 0) rotate(0) 150 by 300"
  tab.press("ctrl+z")
  expect tab.value("Squeeze") == "0" and tab.value("Size") == "300"
  tab.press("ctrl+shift+z")
  expect tab.value("Squeeze") == "50"
  tab.click("Round")
  expect tab.is_disabled("Redo")
}

test "the patch is still there after a reload, as it was after the last Undo" {
  tab = open_tab("/")
  tab.click("Poppy")
  tab.click("Round")
  tab.reload()
  expect rod_count(tab) == 5 and drawn_orbit(tab) == "translate(190 -260) rotate(110) 300 by 300"
  tab.click("Clear")
  tab.click("Undo")
  tab.reload()
  expect rod_count(tab) == 5
}

test "a saved patch that breaks the rules isn't loaded" {
  tab = open_tab("/")
  tab.click("Poppy")
  text = tab.stored(:local, "patch") else panic("nothing was saved")
  (good, bad) = each((`"repeats":5`, `"repeats":0`), (`"x":190`, `"x":990`), (`"id":1`, `"id":0`))
  tab.store(:local, "patch", text.replace(good, bad))
  tab.reload()
  expect tab.value("Repeats") == "6"
}
