import test_tabs { BrowserTab, css, open_tab }
import ../helpers { rod_count, shown_patch }

with test_tabs

fn kept_names(tab: BrowserTab) -> List<Text> { tab.texts(css(".shelf button"))[5..] }

test "a kept flower comes back with its orbit and voice, even after a reload" {
  tab = open_tab("/")
  for label in ["Repeats", "Squeeze", "Melt"] { tab.type(label, "9") }
  tab.click("Keep")
  tab.click("Daisy")
  tab.reload()
  tab.click("No. 1")
  for label in ["Repeats", "Squeeze", "Melt"] { expect tab.value(label) == "9" }
}

test "a discarded flower can be put back, and is never on the shelf twice" {
  tab = open_tab("/")
  tab.click("Keep")
  tab.click("Discard")
  expect kept_names(tab).is_empty()
  tab.click(each("Keep", "Daisy"))
  tab.click("Put it back")
  expect kept_names(tab) == ["No. 1"]
}

test "two tabs share the shelf, and each has its own flower" {
  (first, second) = (open_tab("/"), open_tab("/"))
  first.type("Repeats", "3")
  second.type("Repeats", "4")
  first.click("Keep")
  second.click("Keep")
  expect kept_names(first) == ["No. 1", "No. 2"] and first.value("Repeats") == "3"
}

test "a double click on Keep doesn't go on to discard the flower" {
  tab = open_tab("/")
  tab.double_click("Keep")
  expect kept_names(tab) == ["No. 1"]
}

const shelved = "The flower that was here is now on the shelf."

fn add_rod(tab: BrowserTab) {
  tab.click("Add rods")
  tab.press_in("The slice", "enter")
}

fn move_orbit(tab: BrowserTab) {
  tab.click("Orbit")
  tab.press_in("The slice", "right")
}

test "a flower that I made outlasts a look at another, and browsing doesn't crowd the shelf" {
  set_time_limit(2m)
  tab = open_tab("/")
  add_rod(tab)
  tab.click("Daisy")
  expect tab.is_visible(shelved)
  tab.reload()
  tab.click("No. 1")
  expect rod_count(tab) == 7

  tab.click("Poppy")
  move_orbit(tab)
  for label in ["Surprise", "Surprise", "Surprise", "Lotus"] { tab.click(label) }
  expect kept_names(tab) == ["No. 1"] and not tab.is_visible(shelved)

  tab.click("Surprise")
  tab.click(if tab.is_checked("Ground: Ink") { "Ground: Ruby" } else { "Ground: Ink" })
  mine = shown_patch(tab)
  tab.reload()
  tab.click("Aster")
  expect kept_names(tab) == ["No. 1", "No. 2"]
  tab.click("No. 2")
  expect shown_patch(tab) == mine
}
