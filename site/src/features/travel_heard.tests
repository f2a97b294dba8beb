// Travel as it's heard. The times are in milliseconds from the first key's press.
import test_tabs { open_tab, wait }
import ../helpers {
  PlayingSpeaker, eight_seconds, from_amber_to, expect_strength, heard, pull, strength, with_end,
}
import ../state/speaker { Speaker }

with test_tabs, Speaker = PlayingSpeaker {}

const a4 = 440.0
const c5 = 523.251

test "a note goes from Start to End in a second, and again when it's struck as it fades" {
  tab = with_end([])
  tab.key_down("h")
  wait(2s)
  tab.key_up("h")
  wait(100ms)
  tab.key_down("h")
  wait(2s)
  for struck in [0, 2100] {
    for (at, first, second) in [(500, 0.582, 0.147), (1005, 0.301, 0.182), (1900, 0.301, 0.182)] {
      expect_strength(struck + at, a4, first)
      expect_strength(struck + at, 2.0 * a4, second)
    }
  }
}

test "a second note sets off from Start, and leaves the first where it was" {
  tab = with_end([("Size", "800"), eight_seconds])
  tab.key_down("h")
  wait(4s)
  tab.key_down("k")
  wait(4100ms)
  expect_strength(3990, a4, 0.676)
  expect_strength(4050, c5, 0.854, width: 60)
  expect_strength(8000, a4, 0.176, width: 60)
  expect_strength(8000, c5, 0.676, width: 60)
}

test "between stops that repeat differently, a note keeps its pitch" {
  tab = with_end([("Size", "480"), ("Squeeze", "32"), eight_seconds])
  tab.key_down("h")
  wait(8200ms)
  expect_strength(250, a4, 0.421)
  expect_strength(500, a4, 0.011)
  expect_strength(500, 3.0 * a4, 0.830)
  for at in 100..=8100 by 125 {
    for hertz in [220.0, 660.0] { expect strength(at, hertz, width: 50) < 0.001 }
  }
}

test "a stop that's just off center doesn't snap" {
  tab = with_end([("Size", "480"), eight_seconds])
  for _ in 0..16 { tab.press_in("The slice", "right") }
  wait(100ms)
  tab.key_down("h")
  wait(9s)
  for (at, first, sixth) in [(500, 0.027, 0.774), (8005, 0.335, 0.126), (8900, 0.335, 0.126)] {
    expect_strength(at, a4, first)
    expect_strength(at, 6.0 * a4, sixth)
  }
}

test "a note between two silent ends sounds only on its way" {
  from_amber_to("976").key_down("h")
  wait(2s)
  expect_strength(500, a4, 0.913)
  expect heard(1000, 2000).all(sample => sample == 0.0)
}

test "a trip within one color makes only zeros" {
  from_amber_to("100").key_down("h")
  wait(2s)
  expect heard(0, 2000).all(sample => sample == 0.0)
}

test "with Return a note goes back and forth, and without it, it heads for End" {
  tab = with_end([("Size", "800")])
  tab.click("Return")
  tab.key_down("h")
  wait(5500ms)
  tab.click("Return")
  wait(1500ms)
  tab.key_up("h")
  tab.type("Time", "5")
  wait(1s)
  tab.key_down("h")
  wait(1s)
  for at in [1000, 3000, 6005, 6900, 8055, 8900] { expect_strength(at, a4, 0.176) }
  for at in [2000, 4000] { expect_strength(at, a4, 0.854) }
}

test "Breathe waits while Travel is on, and a change to End reaches a held note" {
  tab = with_end([("Size", "800")])
  tab.click("Travel")
  tab.type("Breathe", "50")
  tab.click("Travel")
  expect tab.is_disabled("Breathe") and tab.value("Breathe") == "50"
  wait(100ms)
  tab.key_down("h")
  wait(2s)
  tab.type("Size", "640")
  wait(200ms)
  tab.click("Travel")
  wait(2100ms)
  for at in [1005, 1500, 1990] { expect_strength(at, a4, 0.176) }
  expect_strength(2100, a4, 0.676)

  // It breathes from 48% down to 36%.
  expect_strength(2230, a4, 0.854)
  expect_strength(4200, a4, 0.582)
  tab.click("Travel")
  expect tab.value("Size") == "640"
}

test "a change to the glass or to Melt reaches a note on its way" {
  tab = with_end([("Size", "480"), eight_seconds])
  tab.key_down("h")
  wait(1s)
  tab.type("Melt", "100")
  wait(200ms)
  tab.click("Clear")
  wait(200ms)
  expect_strength(990, 2.0 * a4, 0.207)
  expect_strength(1100, 2.0 * a4, 0.104)
  expect heard(1300, 1400).all(sample => sample == 0.0)
}

test "each stop gets Body, and a change to it reaches a note within a tenth of a second" {
  tab = with_end([("Size", "800"), ("Body", "50")])
  tab.key_down("h")
  wait(2s)
  tab.type("Body", "0")
  wait(200ms)
  expect_strength(500, a4, 0.676)
  for at in [1005, 1500, 1990] { expect_strength(at, a4, 0.5) }
  expect_strength(2095, a4, 0.176)
}

test "Body keeps the pitch up between two stops whose pitches would cancel" {
  tilt = ("Tilt", each("0", "15", "45"))
  tab = with_end([("Size", "480"), ("Squeeze", "32"), tilt, eight_seconds, ("Body", "50")])
  tab.key_down("h")
  wait(1100ms)
  for at in 20..=1000 by 10 { expect strength(at, a4) > 0.496 }
  expect_strength(500, a4, 0.5)
}

test "with Body, a stop that's within one color is still silent" {
  tab = from_amber_to("976")
  tab.type("Body", "100")
  wait(100ms)
  tab.key_down("h")
  wait(2s)
  expect_strength(500, a4, 1.0)
  expect heard(1000, 2000).all(sample => sample == 0.0)
}

test "a note travels on in a hidden tab" {
  tab = with_end([])
  tab.click("Hold")
  tab.press("h")
  tab.hide()
  wait(1100ms)
  expect_strength(500, a4, 0.582)
  expect_strength(1050, a4, 0.301)
}

test "a drag's own note stays on the chosen end, and sets off once its key takes over" {
  (end, there) = each(("Start", 0.854), ("End", 0.301))
  tab = with_end([])
  tab.click(end)
  tab.press("h")
  wait(1s)
  pull(tab, (0.0, 0.0), (0.0, 0.0))
  wait(2s)
  tab.key_down("h")
  wait(1s)
  for at in [1020, 1500, 2900] { expect_strength(at, a4, there) }
  expect_strength(3500, a4, 0.582)
}

test "a key that's struck while it's still down starts over, and Hold doesn't strike it" {
  tab = with_end([])
  tab.key_down("h")
  wait(2s)
  tab.press_in("A4", "enter")
  wait(200ms)
  tab.click("Hold")
  wait(1s)
  expect_strength(2500, a4, 0.582)
}

test "each of the tune's notes makes its own trip" {
  set_time_limit(2m)
  tab = with_end([("Time", "16")])
  tab.press("x")
  tab.press("v")

  // The fake's clock moves only after the tab's timers have run, so each wait has to be short. The
  // third note is A4.
  for _ in 0..700 { wait(1ms) }
  expect_strength(440 + 80, a4, 0.582, width: 40)
  expect_strength(440 + 200, a4, 0.301, width: 40)
}

test "Zinnia is a pluck, which is loudest as it's struck and dies away under a held key" {
  tab = open_tab("/")
  tab.click("Zinnia")
  wait(100ms)
  tab.key_down("h")
  wait(1s)
  strengths = [20, 130, 240, 350, 440].map(at => strength(at, a4))
  expect strengths[0] > 0.8 and strengths.is_sorted_by(it => -it)
  expect heard(450, 1000).all(sample => sample == 0.0)
}
