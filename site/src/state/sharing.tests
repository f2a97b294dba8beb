import test_tabs { open_tab }
import ../helpers { drawn_orbit }

with test_tabs

test "a friend who opens the link gets the flower, and can undo back to their own" {
  mine = open_tab("/")
  mine.click("Poppy")
  mine.click("Copy link")
  code = mine.copied()?.cut('#').1 else panic("no link was copied")

  theirs = open_tab("/", browser: "friend")
  theirs.click("Daisy")
  theirs.visit("/#{code}")
  expect drawn_orbit(theirs) == "translate(190 -260) rotate(110) 240 by 300"
  theirs.click("Undo")
  theirs.reload()
  expect theirs.value("Repeats") == "12"
}

test "a damaged link says so, and changes nothing" {
  tab = open_tab("/#5.3_0.0")
  expect tab.is_visible("That link is damaged, so its flower couldn't be opened.")
  expect tab.value("Repeats") == "6" and tab.is_disabled("Undo")
}

const friends_link = "/#5.3_-10.20.300.40.50_1.2.3.4.5_6.-1.80.200.500.3600"

test "a link doesn't cost me the flower that I was making yesterday" {
  yesterday = open_tab("/")
  yesterday.type("Repeats", "9")
  yesterday.close()
  open_tab(friends_link).close()

  tab = open_tab("/")
  expect tab.value("Repeats") == "5"
  tab.click("No. 1")
  expect tab.value("Repeats") == "9"
}
