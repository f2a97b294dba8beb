import test_tabs { BrowserTab, css, open_tab, wait }
import ../helpers { FakeSpeaker, heard_tone, number }
import ./speaker { Speaker }

with test_tabs, Speaker = FakeSpeaker {}

// The chart is 360 wide, so this is in degrees of the lap.
fn playhead(tab: BrowserTab) -> F64 { number(tab, ".playhead", "x1") }

test "a key sends a point round, six times slower when the lap repeats six times" {
  // In slow motion, A4 is 2.2 laps a second, which is 317 degrees in 0.4 s. A frame is 4% of that.
  (flower, degrees) = each(("Poppy", 316.8), ("Lotus", 52.8))
  tab = open_tab("/")
  tab.click(flower)
  tab.key_down("h")
  wait(100ms)
  before = playhead(tab)
  wait(400ms)
  expect ((playhead(tab) - before).floor_mod(360.0) - degrees).abs() < degrees * 0.05
}

test "the point on the slice is where the chart says, and goes with its key" {
  tab = open_tab("/")
  tab.key_down("h")
  wait(1s)
  angle = playhead(tab).to_radians()
  expect (number(tab, ".comet", "cx") - 480.0 * angle.sin()).abs() < 0.1
  expect (number(tab, ".comet", "cy") + 480.0 * angle.cos()).abs() < 0.1
  tab.key_up("h")
  expect tab.count(css(".comet")) == 0
}

test "a breathing orbit shrinks while a note is down, and that's heard" {
  tab = open_tab("/")
  tab.set_frame_rate(10)
  tab.type("Breathe", "100")
  tab.key_down("a")
  first = heard_tone()
  wait(2100ms)
  expect number(tab, ".track", "ry") < 243.0 and heard_tone() != first
  tab.key_up("a")
  wait(3s)
  expect number(tab, ".track", "ry") == 480.0 and heard_tone() == first
}
