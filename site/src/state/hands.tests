import math { tau }
import random
import test_tabs { BrowserTab, css, open_tab, wait }
import ../helpers {
  FakeSpeaker, drawn_ends, drawn_orbit, heard_tone, lap_summary, pull, shown_patch, sounding,
}
import ../rules/gallery
import ../rules/link
import ../rules/orbit { Orbit }
import ../rules/patch { Patch }
import ./speaker { Speaker }

with test_tabs, Speaker = FakeSpeaker {}

test "a drag is heard as it goes, and snaps back to the center" {
  tab = open_tab("/")
  pull(tab, (100.0, 100.0), (300.0, 0.0))
  expect drawn_orbit(tab) == "translate(200 -100) rotate(0) 480 by 480"
  expect sounding() == ["C4"] and lap_summary(tab) == "No repeat, so it runs at full speed"
  off_center = heard_tone()
  tab.point_at("The slice", 120.0, 90.0)
  expect lap_summary(tab) == "Repeats 6 times, so it runs at 1/6 speed"
  expect heard_tone() != off_center
  tab.pointer_up()
  tab.point_at("The slice", 400.0, 400.0)
  expect sounding().is_empty() and drawn_orbit(tab) == "translate(0 0) rotate(0) 480 by 480"
}

test "a key takes over from the drag's own note, and outlasts the drag" {
  tab = open_tab("/")
  pull(tab, (0.0, 0.0), (200.0, 0.0))
  tab.key_down("g")
  expect sounding() == ["G4"]
  tab.pointer_up()
  expect sounding() == ["G4"]
}

test "the round handle sizes and tilts the orbit, and the diamond squeezes it" {
  tab = open_tab("/")
  helpers.drag(tab, (0.0, -540.0), (360.0, 0.0))
  expect drawn_orbit(tab) == "translate(0 0) rotate(90) 300 by 300"
  helpers.drag(tab, (0.0, 360.0), (50.0, 180.0))
  expect drawn_orbit(tab) == "translate(0 0) rotate(90) 120 by 300"
  expect tab.attribute(css(".handle:has(circle)"), "transform") == "translate(360 0) rotate(90)"
  expect tab.attribute(css(".handle:has(path)"), "transform") == "translate(0 180) rotate(180)"
}

test "a press on a petal brings a small orbit inside it, where it's silent" {
  tab = open_tab("/")
  tab.type("Size", "60")
  pull(tab, (0.0, 440.0), (0.0, 440.0))
  expect lap_summary(tab) == "Silent: it's all ruby" and heard_tone().is_silent()
  tab.point_at("The slice", -1400.0, 0.0)
  expect drawn_orbit(tab) == "translate(-940 0) rotate(0) 60 by 60"
}

test "two fingers pinch the orbit" {
  tab = open_tab("/")
  tab.finger_down("The slice", -400.0, 0.0)
  tab.finger_down("The slice", 400.0, 0.0, finger: 2)
  tab.finger_move("The slice", -200.0, 0.0)
  tab.finger_move("The slice", 200.0, 0.0, finger: 2)
  tab.finger_up()
  tab.finger_up(finger: 2)
  expect drawn_orbit(tab) == "translate(0 0) rotate(0) 240 by 240" and sounding().is_empty()
}

test "the arrow keys move the orbit, and the wheel sizes it" {
  tab = open_tab("/")
  tab.press_in("The slice", "right")
  tab.press_in("The slice", "shift+up")
  expect drawn_orbit(tab) == "translate(10 -50) rotate(0) 480 by 480"
  tab.scroll_by("The slice", 0.0, 100.0)
  expect 300.0 < helpers.number(tab, ".track", "ry") < 480.0
}

test "a whole drag is one step to undo" {
  tab = open_tab("/")
  pull(tab, (0.0, 0.0), (200.0, 0.0))
  tab.point_at("The slice", 300.0, 100.0)
  tab.pointer_up()
  tab.click("Undo")
  expect drawn_orbit(tab) == "translate(0 0) rotate(0) 480 by 480" and tab.is_disabled("Undo")
  tab.click("Redo")
  expect drawn_orbit(tab) == "translate(300 100) rotate(0) 480 by 480"
}

test "Escape or Undo in the middle of a drag takes back that drag, and nothing else" {
  tab = open_tab("/")
  tab.press_in("The slice", "down")
  pull(tab, (0.0, 0.0), (200.0, 0.0))
  wait(1s)
  tab.press(each("escape", "ctrl+z"))
  tab.point_at("The slice", 300.0, 100.0)
  tab.pointer_up()
  expect drawn_orbit(tab) == "translate(0 10) rotate(0) 480 by 480" and sounding().is_empty()
}

test "an interrupted touch puts the orbit back" {
  tab = open_tab("/")
  tab.finger_down("The slice", 0.0, 0.0)
  tab.finger_move("The slice", 300.0, 0.0)
  tab.cancel_touch()
  expect drawn_orbit(tab) == "translate(0 0) rotate(0) 480 by 480"
  expect sounding().is_empty() and tab.is_disabled("Undo")
}

test "a handle that sticks out past the rim can still be dragged" {
  tab = open_tab("/")
  tab.type("Size", "980")
  helpers.drag(tab, (0.0, -1040.0), (0.0, -560.0))
  expect drawn_orbit(tab) == "translate(0 0) rotate(0) 500 by 500"
}

test "the wheel sizes an orbit that's being dragged, and the drag goes on at that size" {
  tab = open_tab("/")
  pull(tab, (0.0, 0.0), (200.0, 0.0))
  tab.scroll_by("The slice", 0.0, 100.0)
  size = tab.value("Size")
  expect size != "480"
  tab.point_at("The slice", 250.0, 0.0)
  expect drawn_orbit(tab) == "translate(250 0) rotate(0) {size} by {size}"
}

// Gives the tab, and how many of the slice's units there are to a pixel.
fn open_on_phone() -> (BrowserTab, F64) {
  tab = open_tab("/")
  tab.resize(390, 844)
  (tab, 2000.0 / tab.bounding_box("The slice").width)
}

// Pinches on a diagonal around the middle of the slice. The gaps are in its units.
fn pinch(tab: BrowserTab, from_gap: F64, to_gap: F64, pause: Duration = 0s) {
  (from, to) = (from_gap / (8.0).sqrt(), to_gap / (8.0).sqrt())
  tab.finger_down("The slice", -from, -from)
  wait(pause)
  tab.finger_down("The slice", from, from, finger: 2)
  tab.finger_move("The slice", -to, -to)
  tab.finger_move("The slice", to, to, finger: 2)
  tab.finger_up()
  tab.finger_up(finger: 2)
}

test "a pinch from well outside the orbit sizes it where it is, as one step to undo" {
  set_time_limit(2m)
  (tab, pixel) = open_on_phone()
  pinch(tab, 220.0 * pixel, 154.0 * pixel, pause: each(0s, 300ms))
  expect drawn_orbit(tab) == "translate(0 0) rotate(0) 336 by 336"
  expect lap_summary(tab) == "Repeats 6 times, so it runs at 1/6 speed"
  tab.click("Undo")
  expect tab.texts(css(".shelf [aria-pressed=true]")) == ["Lotus"] and tab.is_disabled("Undo")
}

test "a small orbit can be spread where it is, and one finger still brings it" {
  set_time_limit(2m)
  (tab, pixel) = open_on_phone()
  tab.type("Size", "100")
  pinch(tab, 102.0 * pixel, 204.0 * pixel)
  expect drawn_orbit(tab) == "translate(0 0) rotate(0) 200 by 200"
  tab.finger_down("The slice", -500.0, 0.0)
  tab.finger_up()
  expect drawn_orbit(tab) == "translate(-500 0) rotate(0) 200 by 200"
}

test "a pinch sizes only the chosen end, as one step to undo" {
  set_time_limit(2m)
  (tab, pixel) = open_on_phone()
  for control in ["Travel", "End"] { tab.click(control) }
  pinch(tab, 100.0 * pixel, 150.0 * pixel)
  start = "translate(0 0) rotate(0) 480 by 480"
  expect drawn_ends(tab) == [start, "translate(0 0) rotate(0) 360 by 360"]
  tab.click("Undo")
  expect drawn_ends(tab) == [start, "translate(0 0) rotate(0) 240 by 240"]
}

fn open_with_orbit(orbit: Orbit) -> (BrowserTab, F64) {
  (tab, pixel) = open_on_phone()
  tab.visit("/#{link.code_of(Patch { ..gallery.lotus, orbit })}")
  (tab, pixel)
}

// The orbit may be centered, a hair off center, well off it or against the rim. The first finger
// may wobble by up to 9 pixels before the second lands.
test "wherever the fingers land, a pinch scales the orbit, and moves it only as their middle moves" {
  set_time_limit(10m)
  var dice = random.new(each(0..16))
  (x, y) = [(0, 0), (20, -10), (-250, 300), (0, 700)][dice.below(4)]
  before = Orbit { x, y, radius: 100 + dice.below(201), squeeze: 20, tilt: dice.below(360) }
  (tab, pixel) = open_with_orbit(before)
  middle = Point.toward(tau * dice.float(), 250.0 * dice.float())
  arm = Point.toward(tau * dice.float(), 200.0 + 200.0 * dice.float())
  wobble = Point.toward(tau * dice.float(), 9.0 * pixel * dice.float())
  scale = 0.5 + dice.float()
  shift = if dice.below(2) == 0 { Point {} } else { Point { x: 60.0, y: -80.0 } }

  (first, second) = (middle - arm, middle + arm)
  tab.finger_down("The slice", first.x + wobble.x, first.y + wobble.y)
  tab.finger_move("The slice", first.x, first.y)
  tab.finger_down("The slice", second.x, second.y, finger: 2)
  for (finger, to) in [(1, middle + shift - arm * scale), (2, middle + shift + arm * scale)] {
    tab.finger_move("The slice", to.x, to.y, finger: finger)
  }

  for finger in [1, 2] { tab.finger_up(finger: finger) }

  // It can grow only as far as the rim.
  center = before.center() + shift
  radius = min(F64(before.radius) * scale, 1000.0 - center.length())
  after = shown_patch(tab).orbit
  expect (after.center() - center).length() < 1.5 and F64(after.radius).is_near(radius, 1.5)
  expect (after.squeeze, after.tilt) == (before.squeeze, before.tilt)
}

test "a first finger that has gone over 10 pixels is dragging, and a pinch goes on from there" {
  set_time_limit(2m)
  (tab, pixel) = open_with_orbit(Orbit { radius: 100 })
  (pixels, y) = each((9.5, 0), (10.5, -500))
  tab.finger_down("The slice", -pixels * pixel, -500.0)
  tab.finger_move("The slice", 0.0, -500.0)
  tab.finger_down("The slice", 0.0, 500.0, finger: 2)
  for finger in [1, 2] { tab.finger_up(finger: finger) }
  expect shown_patch(tab).orbit == Orbit { y, radius: 100 }
}
