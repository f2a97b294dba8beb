import test_tabs { BrowserTab, open_tab, wait }
import ../helpers { drawn_orbit, rod_count, shown_code }

with test_tabs

test "Undo brings back the work that a flower from the shelf replaced" {
  tab = open_tab("/")
  tab.type("Size", "300")
  tab.type("Squeeze", "50")
  tab.click("Daisy")
  tab.click("Daisy")
  tab.press("ctrl+z")
  expect rod_count(tab) == 6 and drawn_orbit(tab) == "translate(0 0) rotate(0) 150 by 300"
  tab.press("ctrl+z")
  expect tab.value("Squeeze") == "0" and tab.value("Size") == "300"
  tab.press("ctrl+shift+z")
  expect tab.value("Squeeze") == "50"
  tab.click("Round")
  expect tab.is_disabled("Redo")
}

test "the patch is still there after a reload, as it was after the last Undo" {
  tab = open_tab("/")
  tab.click("Poppy")
  tab.click("Round")
  tab.reload()
  expect rod_count(tab) == 5 and drawn_orbit(tab) == "translate(190 -260) rotate(110) 300 by 300"
  tab.click("Clear")
  tab.click("Undo")
  tab.reload()
  expect rod_count(tab) == 5
}

test "a saved patch that breaks the rules isn't loaded" {
  tab = open_tab("/")
  tab.click("Poppy")
  text = tab.stored(:local, "patch") else panic("nothing was saved")
  (good, bad) = each((`"repeats":5`, `"repeats":0`), (`"x":190`, `"x":990`), (`"id":1`, `"id":0`))
  tab.store(:local, "patch", text.replace(good, bad))
  tab.store(:session, "patch", text.replace(good, bad))
  tab.reload()
  expect tab.value("Repeats") == "6"
}

test "a run of arrow keys is still there after a reload" {
  tab = open_tab("/")
  for _ in 0..3 { tab.press_in("The slice", "right") }
  tab.reload()
  expect drawn_orbit(tab) == "translate(30 0) rotate(0) 480 by 480"
}

fn slide_there_and_back(tab: BrowserTab, label: Str, from: F64, to: F64) {
  slider = tab.bounding_box(label)
  tab.point_at(label, slider.width * from, slider.height / 2.0)
  tab.pointer_down()
  for share in [to, from] {
    tab.point_at(label, slider.width * share, slider.height / 2.0)
  }

  tab.pointer_up()
}

// The browser reports no change for a slider that's let go where it was picked up.
test "an orbit that Size pushed inward and shrank again is still there after a reload" {
  tab = open_tab("/")
  tab.click("Poppy")
  slide_there_and_back(tab, "Size", 0.3, 0.5)
  before = drawn_orbit(tab)
  slide_there_and_back(tab, "Size", 0.3, 0.9)
  pushed = drawn_orbit(tab)
  expect pushed != before
  tab.reload()
  expect drawn_orbit(tab) == pushed
}

type Step = nudge_orbit | add_and_nudge_rod | slide | take_daisy | undo | redo | pause

fn Step.take_in(self, tab: BrowserTab) {
  match self {
    :nudge_orbit => {
      tab.click("Orbit")
      tab.press_in("The slice", "right")
    }
    :add_and_nudge_rod => {
      tab.click("Add rods")
      tab.press_in("The slice", "enter")
      tab.click("Edit rods")
      tab.press_in("The slice", "up")
    }
    :slide => tab.type("Room", if tab.value("Room") == "70" { "20" } else { "70" })
    :take_daisy => tab.click("Daisy")
    :undo => tab.press("ctrl+z")
    :redo => tab.press("ctrl+shift+z")
    :pause => wait(1s)
  }
}

test "whatever was done, and however lately, the next visit has the same patch" {
  set_time_limit(5m)
  tab = open_tab("/")
  for step in [Step.slide, each(:nudge_orbit, :undo), each(Step.all)] { step.take_in(tab) }
  left = shown_code(tab)
  tab.close()
  expect shown_code(open_tab("/")) == left
}

test "a reload doesn't swap this tab's flower for another tab's" {
  (mine, other) = (open_tab("/"), open_tab("/"))
  mine.type("Repeats", "9")
  other.click("Daisy")
  mine.reload()
  expect mine.value("Repeats") == "9"
}

test "each of two tabs reloads to its own patch, and a new one gets the last that was changed" {
  set_time_limit(5m)
  (first, second) = (open_tab("/"), open_tab("/"))
  each(Step.pause, Step.add_and_nudge_rod).take_in(first)
  each(Step.nudge_orbit, Step.slide, Step.take_daisy).take_in(second)
  patches = [shown_code(first), shown_code(second)]
  for tab in [second, first] { tab.reload() }
  expect [shown_code(first), shown_code(second)] == patches
  expect shown_code(open_tab("/")) == patches[1]
}

// Each repeat of a held arrow key is a step, so this is about half a minute on a slider.
test "a flower that was replaced can still be brought back after a thousand steps" {
  set_time_limit(5m)
  tab = open_tab("/")
  tab.type("Repeats", "2")
  tab.click("Clear")
  tab.focus("Room")
  for _ in 0..500 {
    tab.press("right")
    tab.press("left")
  }

  for _ in 0..1001 { tab.press("ctrl+z") }
  expect rod_count(tab) == 6 and tab.value("Repeats") == "2"
}
