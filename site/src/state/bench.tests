import test_tabs { css, open_tab }
import ../helpers { copies, drag, lap_summary, paint, pull, rod_count }

with test_tabs

test "a rod that's added has a copy for each repeat, however many there come to be" {
  tab = open_tab("/")
  tab.click("Clear")
  expect lap_summary(tab) == "Silent: it's all cobalt"
  tab.press_in("The slice", "enter")
  for repeats in 2..=12 {
    tab.type("Repeats", "{repeats}")
    expect Set.of(copies(tab, 1)).size == repeats and copies(tab, 1).size == repeats
    expect lap_summary(tab) == "Repeats {repeats} times, so it runs at 1/{repeats} speed"
  }
}

test "a rod of the chosen glass goes where it's let go, in one step" {
  tab = open_tab("/")
  tab.click("Clear")
  tab.type("Repeats", "4")
  tab.click("Color: Jade")
  tab.click("Casing: Ruby")
  expect tab.is_visible("Jade, height −1") and tab.is_visible("Ruby, height +3")
  drag(tab, (0.0, 300.0), (-300.0, 400.0))
  expect copies(tab, 1) == [36, 126, 216, 306].map(turn => "rotate({turn}.875) translate(0 -500)")
  expect paint(tab, 1, "core") == "#1f9e73" and paint(tab, 1, "body") == "#e02a4f"
  tab.click("Undo")
  expect rod_count(tab) == 0 and tab.value("Repeats") == "4"
}

test "a rod snaps to the middle, where there's one of it, and to a spoke" {
  tab = open_tab("/")
  tab.click("Add rods")
  pull(tab, (15.0, -20.0), (15.0, -20.0))
  expect copies(tab, 7).size == 1
  tab.point_at("The slice", 700.0, 10.0)
  expect copies(tab, 7)[1] == "rotate(90) translate(0 -700)"
  tab.press("escape")
  tab.pointer_up()
  expect rod_count(tab) == 6 and tab.is_disabled("Undo")
}

test "a rod that matches the ground can't be heard" {
  tab = open_tab("/")
  tab.click("Clear")
  tab.press_in("The slice", "enter")
  tab.click("Ground: Amber")
  expect lap_summary(tab) == "Silent: it's all amber"
  expect tab.attribute(css(".slice .ground"), "fill") == "#f7ad26"
}

test "a full bundle says so" {
  tab = open_tab("/")
  tab.type("Repeats", "2")
  tab.click("Add rods")
  for _ in 0..35 { tab.press_in("The slice", "enter") }
  expect rod_count(tab) == 40
  expect tab.is_visible("The bundle is full, at 40 rods. Remove one to make room.")
}
