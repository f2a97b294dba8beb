import test_tabs { BrowserTab, css, open_tab }

with test_tabs

fn kept_names(tab: BrowserTab) -> List<Text> { tab.texts(css(".shelf button"))[5..] }

test "a kept flower comes back with its orbit and voice, even after a reload" {
  tab = open_tab("/")
  for label in ["Repeats", "Squeeze", "Melt"] { tab.type(label, "9") }
  tab.click("Keep")
  tab.click("Daisy")
  tab.reload()
  tab.click("No. 1")
  for label in ["Repeats", "Squeeze", "Melt"] { expect tab.value(label) == "9" }
}

test "a discarded flower can be put back, and is never on the shelf twice" {
  tab = open_tab("/")
  tab.click("Keep")
  tab.click("Discard")
  expect kept_names(tab).is_empty()
  tab.click(each("Keep", "Daisy"))
  tab.click("Put it back")
  expect kept_names(tab) == ["No. 1"]
}

test "two tabs share the shelf, and each has its own flower" {
  (first, second) = (open_tab("/"), open_tab("/"))
  first.type("Repeats", "3")
  second.type("Repeats", "4")
  first.click("Keep")
  second.click("Keep")
  expect kept_names(first) == ["No. 1", "No. 2"] and first.value("Repeats") == "3"
}

test "a double click on Keep doesn't go on to discard the flower" {
  tab = open_tab("/")
  tab.double_click("Keep")
  expect kept_names(tab) == ["No. 1"]
}
