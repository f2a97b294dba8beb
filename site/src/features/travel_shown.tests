// Travel as it's shown.
import test_tabs { BrowserTab, css, open_tab, wait }
import ../helpers {
  PlayingSpeaker, eight_seconds, from_amber_to, lap_summary, number, pull, with_end,
}
import ../state/speaker { Speaker }

with test_tabs, Speaker = PlayingSpeaker {}

fn line(tab: BrowserTab) -> Text { tab.texts(css(".pace")).join("") }

fn chart(tab: BrowserTab) -> Text? { tab.attribute(css(".heard"), "points") }

fn still_chart(size: Str) -> Text? {
  tab = open_tab("/", browser: "still")
  tab.type("Size", size)
  chart(tab)
}

// The faint orbits come just after the two handles.
fn faint_sizes(tab: BrowserTab) -> List<F64> {
  List.filled_by(
    tab.count(css(".passing")),
    i => number(tab, ".passing:nth-of-type({i + 3}) .track", "ry"),
  )
}

test "each held note has a faint orbit, and the charts and the line show the newest" {
  tab = with_end([("Size", "800"), eight_seconds])
  tab.key_down("h")
  wait(4s)
  tab.key_down("k")
  expect faint_sizes(tab) == [640.0, 480.0] and line(tab).starts_with("C5 is")
  wait(4s)
  expect faint_sizes(tab) == [800.0, 640.0] and chart(tab) == still_chart("640")
  expect tab.count(css(".comet")) == 2 and tab.count(css(".playhead")) == 1
  for (point, size) in [(":nth-last-of-type(3)", 800.0), (":last-of-type", 640.0)] {
    expect number(tab, ".comet{point}", "cx")
      .hypot(number(tab, ".comet{point}", "cy"))
      .is_near(size, 0.01)
  }

  tab.key_up("k")
  expect line(tab).starts_with("A4 is") and chart(tab) == still_chart("800")
}

test "the newest note is the last that was struck, whatever has been let go since" {
  tab = with_end([])
  for key in ["a", "k", "d", "g"] { tab.key_down(key) }
  for (key, newest) in [("a", "G4"), ("g", "E4"), ("d", "C5")] {
    tab.key_up(key)
    expect line(tab).starts_with("{newest} is")
  }
}

test "with no note held they show the chosen end, and so they do for a drag's own note" {
  tab = with_end([])
  tab.press("h")
  expect chart(tab) == still_chart("240") and faint_sizes(tab).is_empty()
  pull(tab, (0.0, 0.0), (0.0, 0.0))
  expect chart(tab) == still_chart("240") and faint_sizes(tab) == [240.0]
  tab.pointer_up()
  tab.click("Start")
  expect chart(tab) == still_chart("480")
}

test "the line and the point go by the repeats of the nearest stop" {
  tab = with_end([("Size", "480"), ("Squeeze", "32"), eight_seconds])
  tab.key_down("h")
  wait(200ms)
  expect lap_summary(tab) == "Repeats 6 times, so it runs at 1/6 speed"
  wait(300ms)
  expect lap_summary(tab) == "Repeats 2 times, so it runs at 1/2 speed"
  expect line(tab)
    == "A4 is 440.0 Hz, but mostly 1320.0 Hz: 220.0 laps a second, with 2 cycles in each"

  // In slow motion that's 1.1 laps a second.
  before = number(tab, ".playhead", "x1")
  wait(500ms)
  expect (number(tab, ".playhead", "x1") - before).floor_mod(360.0).is_near(198.0, 1.0)
}

test "the line says that the keys are silent only if every stop is" {
  tab = from_amber_to("976")
  expect line(tab) == "C4 rests at this stop, which is all amber."
  always(
    () => not line(tab).contains("silent"),
    () => {
      tab.key_down("h")
      wait(2s)
    },
  )

  expect line(tab) == "A4 rests at this stop, which is all cobalt."
  tab.click("End")
  tab.type("Size", "100")
  wait(100ms)
  expect line(tab) == "The keys are silent until the orbit crosses a second color."
}

test "a tab that was hidden shows where the sound has got to" {
  tab = with_end([("Size", "800"), eight_seconds])
  tab.click("Hold")
  tab.press("h")
  tab.hide()
  wait(5800ms)
  tab.show()
  wait(200ms)
  expect faint_sizes(tab) == [720.0]
}
