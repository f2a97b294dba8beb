import test_tabs { BrowserTab, css, open_tab, wait }
import ../helpers { drawn_orbit, shown_code }

with test_tabs

test "a friend who opens the link gets the flower, and can undo back to their own" {
  mine = open_tab("/")
  mine.click("Poppy")
  mine.click("Copy link")
  code = mine.copied()?.cut('#').1 else panic("no link was copied")

  theirs = open_tab("/", browser: "friend")
  theirs.click("Daisy")
  theirs.visit("/#{code}")
  expect drawn_orbit(theirs) == "translate(190 -260) rotate(110) 240 by 300"
  theirs.click("Undo")
  theirs.reload()
  expect theirs.value("Repeats") == "12"
}

test "a damaged link says so, and changes nothing" {
  tab = open_tab("/#5.3_0.0")
  expect tab.is_visible("That link is damaged, so its flower couldn't be opened.")
  expect tab.value("Repeats") == "6" and tab.is_disabled("Undo")
}

const friends_link = "/#5.3_-10.20.300.40.50_1.2.3.4.5_6.-1.80.200.500.3600"

test "a link doesn't cost me the flower that I was making yesterday" {
  yesterday = open_tab("/")
  yesterday.type("Repeats", "9")
  yesterday.close()
  open_tab(friends_link).close()

  tab = open_tab("/")
  expect tab.value("Repeats") == "5"
  tab.click("No. 1")
  expect tab.value("Repeats") == "9"
}

// A link that's pasted into the open tab doesn't load the page again.
fn follow_link(tab: BrowserTab, address: Str) -> BrowserTab {
  if each(true, false) { return open_tab(address) }
  tab.visit(address)
  tab
}

test "whichever part of a patch was mine, it's on the shelf once a link has taken its place" {
  set_time_limit(5m)
  tab = open_tab("/")
  tab.type(each("Repeats", "Squeeze", "Melt"), "9")
  mine = shown_code(tab)
  linked = follow_link(tab, friends_link)
  expect linked.is_visible("The flower that was here is now on the shelf.")
  expect "/#{shown_code(linked)}" == friends_link.replace("#", "#v51.1229504053_")
  linked.reload()
  expect linked.texts(css(".shelf button"))[6..] == ["No. 1"]
  linked.click("No. 1")
  expect shown_code(linked) == mine
}

test "a link adds nothing to the shelf if nothing would be lost" {
  set_time_limit(5m)
  tab = open_tab("/")
  tab.type("Repeats", "9")
  tab.click("Keep")
  tab.click(each("No. 1", "Daisy"))
  expect follow_link(tab, friends_link).texts(css(".shelf button"))[6..] == ["No. 1"]
}

// A link doesn't carry the rods' ids, so removing a rod makes this one come back with others.
test "nor does a link to the flower that's already there" {
  set_time_limit(2m)
  tab = open_tab("/")
  tab.click("Edit rods")
  tab.click("Rod 1, ink")
  tab.click("Remove it")
  expect follow_link(tab, "/#{shown_code(tab)}").count(css(".shelf button")) == 6
}

test "Lotus's link is refused wherever it's cut, and leaves Daisy and the shelf as they were" {
  set_time_limit(10m)
  tab = open_tab("/")
  lotus = shown_code(tab)
  tab.click("Daisy")
  tab.type("Melt", "9")
  daisy = shown_code(tab)
  for length in 1..lotus.size {
    tab.visit("/#{lotus[..length]}")
    expect tab.is_visible("That link is damaged, so its flower couldn't be opened.")
    expect shown_code(tab) == daisy and tab.count(css(".shelf button")) == 6
    wait(10s)
    expect not tab.has_text(css(".toasts"), "damaged")
  }

  tab.visit("/#{lotus}")
  expect tab.texts(css(".shelf [aria-pressed=true]")) == ["Lotus"]
}

test "a link carries Body, and Travel's settings even while it's off" {
  mine = open_tab("/")
  for control in ["Travel", "End", "Return"] { mine.click(control) }
  for (label, position) in [("Size", "800"), ("Time", "130")] { mine.type(label, position) }
  mine.click("Travel")
  mine.type("Body", "40")
  code = shown_code(mine)
  expect code.starts_with("v160.1401939927_6.0_0.0.480.0.0_")
  expect code.ends_with(".3600t0.250.1.0.0.800.0b40")

  theirs = open_tab("/#{code}", browser: "friend")
  for control in ["Travel", "End"] { theirs.click(control) }
  expect ["Size", "Time", "Body"].map(label => theirs.attribute(label, "aria-valuetext"))
    == ["80.0%", "2.50 s", "40%"]
}
