// Body, as it's heard and shown. The times are in milliseconds from the first key's press.
import test_tabs { BrowserTab, css, open_tab, wait }
import ../helpers {
  PlayingSpeaker, expect_strength, heard, lap_summary, number, old_lotus_code, shown_code, strength,
}
import ../rules/link
import ../state/speaker { Speaker }

with test_tabs, Speaker = PlayingSpeaker {}

fn holding_a4(settings: [(Str, Str)]) -> BrowserTab {
  tab = open_tab("/")
  tab.set_frame_rate(10)
  for (label, position) in settings { tab.type(label, position) }
  tab.key_down("h")
  wait(200ms)
  tab
}

fn slide(tab: BrowserTab, label: Str, position: Str) {
  tab.type(label, position)
  wait(200ms)
}

// To the three places that the figures have.
fn expect_exact_strength(at: Int, hertz: F64, expected: Str) {
  expect strength(at, hertz, width: 60).to_fixed(3) == expected
}

test "Body leaves a pitch that's as strong alone, and brings up only the pitch" {
  tab = holding_a4([])
  for body in ["50", "85", "100"] { slide(tab, "Body", body) }

  // Each tenth of a second has 44 whole cycles.
  for i, sample in heard(200, 600) { expect (sample - heard(100, 200)[i % 4400]).abs() < 1e-6 }

  expect_exact_strength(100, 440.0, "0.854")
  expect_exact_strength(700, 440.0, "1.000")
  for at in [100, 700] { expect_exact_strength(at, 880.0, "0.207") }
}

test "a squeezed Lotus gets its pitch back, at any Melt" {
  tab = holding_a4([("Squeeze", "2"), ("Body", "50")])
  for (hertz, expected) in [
    (220.0, "0.000"), (440.0, "0.500"), (880.0, "0.031"), (1320.0, "0.830"),
  ] {
    expect_exact_strength(100, hertz, expected)
  }

  // A bar's height is 80 times the square root of its share of 1.28.
  expect lap_summary(tab) == "Repeats 2 times, so it runs at 1/2 speed"
  expect tab.texts(css(".pitch text")) == ["2"] and number(tab, ".pitch .bar", "height") == 50.0
  slide(tab, "Melt", "100")
  expect_exact_strength(300, 440.0, "0.500")
  expect_exact_strength(300, 1320.0, "0.169")
}

test "the words \"but mostly\" go by the sound with Body in it" {
  tab = holding_a4([("Squeeze", "2"), ("Body", "8")])
  expect tab.has_text(css(".pace"), "A4 is 440.0 Hz, but mostly 1320.0 Hz: ")
  tab.type("Body", "9")
  expect tab.has_text(css(".pace"), "A4 is 440.0 Hz: ")
}

test "an orbit that's off center gets Body at each key's own pitch" {
  tab = holding_a4([])
  tab.visit("/#{shown_code(tab).cut('_').1?.replace("_0.0.480.", "_45.0.480.") else ""}")
  wait(200ms)
  slide(tab, "Body", "30")
  expect_exact_strength(300, 440.0, "0.121")
  expect_exact_strength(500, 440.0, "0.300")
  for at in [300, 500] { expect_exact_strength(at, 2640.0, "0.702") }
  tab.key_up("h")
  tab.press("z")
  tab.key_down("a")
  wait(1s)
  expect strength(1300, 130.813, width: 200).to_fixed(3) == "0.300"
}

test "a held note hears Body within a fiftieth of a second, and without a click" {
  tab = holding_a4([("Squeeze", "2"), ("Melt", "100")])
  for body in ["100", "0"] { slide(tab, "Body", body) }
  expect_strength(220, 440.0, 1.0)
  expect_strength(420, 440.0, 0.011)

  // Body's own steepest step is 0.0126, and the overtones add less than that.
  samples = heard(100, 600)
  for i in 1..samples.size { expect (samples[i] - samples[i - 1]).abs() < 0.025 }
}

// A deeper breath would take Poppy into its heart, which is one color and so is silent.
test "Body holds steady while the orbit breathes" {
  set_time_limit(2m)
  tab = open_tab("/")
  tab.click(each("Lotus", "Poppy"))
  if not tab.is_disabled("Center") { tab.click("Center") }
  for (label, position) in [("Squeeze", "2"), ("Breathe", "40"), ("Body", "50")] {
    tab.type(label, position)
  }

  tab.set_frame_rate(20)
  tab.key_down("h")
  for _ in 0..210 { wait(10ms) }
  for at in 50..2000 by 5 { expect strength(at, 440.0).is_near(0.5, 0.01) }
  expect (strength(50, 880.0) - strength(2000, 880.0)).abs() > 0.001
}

test "an orbit within one color is silent, even with all the Body" {
  tab = holding_a4([("Size", "100"), ("Body", "100")])
  expect heard(0, 200).all(sample => sample == 0.0) and tab.count(css(".bar")) == 0
  expect tab.texts(css(".pace")) == ["The keys are silent until the orbit crosses a second color."]
}

test "Body is 0 at first and on the gallery's flowers" {
  tab = open_tab("/")
  expect tab.value("Body") == "0"
  for name in ["Daisy", "Poppy", "Trillium", "Aster", "Zinnia", "Lotus"] {
    tab.type("Body", "50")
    tab.click(name)
    expect tab.value("Body") == "0"
  }

  expect not tab.is_visible("No. 1")
}

test "Body works by keyboard in whole steps, and each can be undone" {
  tab = open_tab("/")
  tab.focus("Melt")
  tab.press("tab")
  expect tab.is_focused("Body")
  for (key, body) in [("right", "1"), ("end", "100"), ("left", "99"), ("control+z", "100")] {
    tab.press(key)
    expect tab.value("Body") == body and tab.attribute("Body", "aria-valuetext") == "{body}%"
  }
}

test "Body comes back after a reload, from the shelf, by Undo, after Surprise and from its link" {
  set_time_limit(5m)
  tab = open_tab("/")
  for control in ["Travel", "End"] { tab.click(control) }
  for (label, position) in [("Size", "800"), ("Body", "50")] { tab.type(label, position) }
  tab.click("Keep")
  code = shown_code(tab)
  tab.reload()
  expect tab.value("Body") == "50"
  for way_back in ["Undo", "No. 1"] {
    tab.click("Daisy")
    expect tab.value("Body") == "0"
    tab.click(way_back)
    expect tab.value("Body") == "50" and shown_code(tab) == code
  }

  tab.click("Surprise")
  expect tab.value("Body") == "50"
  theirs = open_tab("/#{code}", browser: "friend")
  expect theirs.value("Body") == "50" and shown_code(theirs) == code
  for length in 1..code.size { expect link.patch_of(code[..length]) is none }
}

test "a link from before Body opens with it at 0, and shelves a flower whose Body alone is new" {
  tab = open_tab("/")
  tab.type("Body", "50")
  tab.visit("/#{old_lotus_code}")
  expect tab.value("Body") == "0" and tab.texts(css(".shelf [aria-pressed=true]")) == ["Lotus"]
  expect shown_code(tab) == old_lotus_code
  tab.click("No. 1")
  expect tab.value("Body") == "50"
}

const old_save = `{"flower":{"repeats":5,"ground":"ink","layers":[]},"orbit":{"x":0,"y":0,"radius":300,"squeeze":0,"tilt":0},"shaping":{"breath":1,"melt":2,"attack":3,"release":4,"room":5},"travel":{"is_on":false,"time":100,"returns":false}}`

test "a patch and a shelf that were saved before Body open with it at 0" {
  tab = open_tab("/")
  tab.store(:session, "patch", old_save)
  tab.store(:local, "shelf", `[{"number":1,"patch":` + old_save + `}]`)
  tab.reload()
  expect ["Melt", "Body", "Attack"].map(label => tab.value(label)) == ["2", "0", "3"]
  expect tab.texts(css(".shelf [aria-pressed=true]")) == ["No. 1"]
}

test "the help explains Body" {
  tab = open_tab("/")
  tab.click("Help")
  expect tab.has_text(css(".help"), "Where that pitch is weaker than Body, it's brought up to Body")
}
