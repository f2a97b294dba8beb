import test_tabs { BrowserTab, css, open_tab }
import ../helpers {
  drawn_ends, drawn_orbit, expect_room_of_their_own, old_lotus_code, old_lotus_rows, open_traveling,
  pull, shown_code,
}
import ../rules/link

with test_tabs

fn settings(tab: BrowserTab) -> Text {
  time = tab.attribute("Time", "aria-valuetext") else panic("Time has no reading")
  "Travel {tab.is_checked("Travel")}, {time}, Return {tab.is_checked("Return")}"
}

const at_first = "Travel false, 1.00 s, Return false"

test "Travel adds an End of half the size, and remembers it while it's off" {
  tab = open_tab("/")
  expect settings(tab) == at_first and tab.count(css(".destination")) == 0
  for control in ["Start", "End", "Time", "Return"] { expect tab.is_disabled(control) }
  tab.click("Poppy")
  tab.click("Travel")
  expect drawn_ends(tab)
    == ["translate(190 -260) rotate(110) 240 by 300", "translate(190 -260) rotate(110) 120 by 150"]
  tab.click("End")
  tab.click("Travel")
  for (label, position) in [("Size", "500"), ("Tilt", "20")] { tab.type(label, position) }
  expect drawn_orbit(tab) == "translate(190 -260) rotate(20) 400 by 500"
  tab.click("Travel")
  expect drawn_ends(tab)[1] == "translate(190 -260) rotate(20) 120 by 150"
}

test "the sliders, the buttons and the arrows work on the chosen end, and the tilt on both" {
  (label, mine) = each(("Start", 0), ("End", 1))
  tab = open_traveling()
  other = drawn_ends(tab)[1 - mine].replace("rotate(0)", "rotate(30)")
  tab.click(label)
  expect tab.texts(css(".segmented [aria-pressed=true]")) == [label]
  for (slider, position) in [("Size", "600"), ("Squeeze", "50"), ("Tilt", "30")] {
    tab.type(slider, position)
  }

  tab.press_in("The slice", "right")
  expect drawn_ends(tab)[mine] == "translate(10 0) rotate(30) 300 by 600"
  tab.click("Center")
  tab.click("Round")
  expect drawn_ends(tab)[mine] == "translate(0 0) rotate(30) 600 by 600"
  expect drawn_ends(tab)[1 - mine] == other
}

test "End has the handles once it's chosen, and a drag ends if the choice changes" {
  tab = open_traveling()
  tab.click("End")
  helpers.drag(tab, (0.0, -300.0), (360.0, 0.0))
  pull(tab, (0.0, 0.0), (200.0, 0.0))
  tab.press_in("Start", "enter")
  tab.point_at("The slice", 300.0, 0.0)
  expect drawn_ends(tab)
    == ["translate(0 0) rotate(90) 480 by 480", "translate(200 0) rotate(90) 300 by 300"]
}

test "the keyboard alone sets Travel, and Time runs from 0.05 to 8 seconds" {
  tab = open_tab("/")
  tab.focus("The slice")
  for key in ["tab", "space", "tab", "tab", "enter", "tab", "home"] { tab.press(key) }
  expect settings(tab) == "Travel true, 0.05 s, Return false" and tab.value("Size") == "240"
  for (key, time) in [("right", "0.06"), ("end", "8.00"), ("left", "7.95")] {
    tab.press(key)
    expect settings(tab) == "Travel true, {time} s, Return false"
  }

  for key in ["tab", "space"] { tab.press(key) }
  expect tab.is_checked("Return")
}

test "each of Travel's changes is one step to undo" {
  tab = open_tab("/")
  var before = List<Text>()
  for label in ["Travel", "Time", "Return", "Size", "Travel"] {
    before.push(shown_code(tab))
    if label is "Time" | "Size" { tab.type(label, "200") } else { tab.click(label) }
    if label == "Return" { tab.click("End") }
  }

  for code in reverse before {
    tab.click("Undo")
    expect shown_code(tab) == code
  }

  expect settings(tab) == at_first and tab.is_disabled("Undo")
}

fn with_a_long_return() -> BrowserTab {
  tab = open_traveling()
  tab.click("End")
  tab.type("Size", "480")
  for _ in 0..16 { tab.press_in("The slice", "right") }
  tab.type("Time", "240")
  tab.click("Return")
  tab
}

fn is_whole(tab: BrowserTab) -> Bool {
  settings(tab) == "Travel true, 8.00 s, Return true"
    and drawn_ends(tab)
      == ["translate(0 0) rotate(0) 480 by 480", "translate(160 0) rotate(0) 480 by 480"]
}

test "Travel comes back whole after a reload, by Undo, from the shelf and from its link" {
  set_time_limit(5m)
  tab = with_a_long_return()
  tab.click("Keep")
  tab.reload()
  expect is_whole(tab)
  for way_back in ["Undo", "No. 1"] {
    tab.click("Daisy")
    expect settings(tab) == at_first
    tab.click(way_back)
    expect is_whole(tab)
  }

  code = shown_code(tab)
  expect is_whole(open_tab("/#{code}", browser: "friend"))
  for length in 1..code.size { expect link.patch_of(code[..length]) is none }
}

test "both older forms of link open Lotus with Travel off, and shelve a flower that has it on" {
  tab = open_traveling()
  tab.visit("/#{each(old_lotus_code, old_lotus_rows)}")
  expect settings(tab) == at_first and tab.texts(css(".shelf [aria-pressed=true]")) == ["Lotus"]
  tab.click("No. 1")
  expect tab.is_checked("Travel")
}

const old_save = `{"flower":{"repeats":5,"ground":"ink","layers":[]},"orbit":{"x":0,"y":0,"radius":300,"squeeze":0,"tilt":0},"shaping":{"breath":1,"melt":2,"attack":3,"release":4,"room":5}}`

test "a patch and a shelf that were saved before Travel open with it off" {
  tab = open_tab("/")
  tab.store(:session, "patch", old_save)
  tab.store(:local, "shelf", `[{"number":1,"patch":` + old_save + `}]`)
  tab.reload()
  expect settings(tab) == at_first and tab.value("Size") == "300"
  expect tab.texts(css(".shelf [aria-pressed=true]")) == ["No. 1"]
}

test "Travel isn't glass to be shelved, and Surprise puts it back as it was at first" {
  tab = with_a_long_return()
  tab.click("Surprise")
  expect settings(tab) == at_first and not tab.is_visible("No. 1")
  tab.click("Travel")
  expect drawn_ends(tab)[1] == "translate(0 0) rotate(0) 225 by 225"
}

test "from 320 pixels up, Travel's controls are on the screen, each with room of its own" {
  set_time_limit(5m)
  tab = open_traveling()
  for width in [320, 360, 430, 540, 699, 700, 844, 1023, 1024, 1366, 1920] {
    tab.resize(width, 740)
    bar = tab.bounding_box(css(".travel-bar"))
    expect not bar.overlaps(tab.bounding_box(css(".slice")))
    boxes = ["Travel", "Start", "End", "Time", "Return"].map(control => tab.bounding_box(control))
    expect_room_of_their_own(tab, boxes)
    for box in boxes {
      expect box.x >= bar.x and box.x + box.width <= bar.x + bar.width
    }

    expect boxes[3].width >= 100.0
  }
}
