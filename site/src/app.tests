import test_tabs { css, open_tab }
import ./helpers {
  FakeSpeaker, attributes, copies, expect_room_of_their_own, paint, rod_count, sounding,
}

with test_tabs

test "a flower with six repeats shows six of each off-center rod, and one of each centered rod" {
  tab = open_tab("/")
  expect [1, 2, 3, 4, 5, 6].map(number => copies(tab, number).size) == [1, 6, 6, 6, 1, 6]
  expect copies(tab, 2)
    == [30, 90, 150, 210, 270, 330].map(turn => "rotate({turn}) translate(0 -620)")
}

test "a cased rod is drawn with its core inside its casing" {
  tab = open_tab("/")
  expect paint(tab, 5, "body") == "#2f4fe0" and paint(tab, 5, "core") == "#f7ad26"
  expect attributes(tab, ".slice .rod:nth-of-type(5) .core path", "d")
    == ["M 0 -117.8 A 117.8 117.8 0 0 1 0 117.8 A 117.8 117.8 0 0 1 0 -117.8 Z"]
}

test "a flower from the shelf takes the place of the one on the bench" {
  tab = open_tab("/")
  tab.click("Daisy")
  expect rod_count(tab) == 5 and copies(tab, 2).size == 12
  expect tab.texts(css(".shelf [aria-pressed=true]")) == ["Daisy"]
}

test "the instrument fits a phone, with the slice and one octave of keys on the first screen" {
  tab = open_tab("/")
  tab.resize(360, 740)
  expect not tab.overflows_horizontally(css("html")) and tab.count(css(".piano button")) == 13
  keys = tab.bounding_box(css(".instrument > footer"))
  expect keys.y + keys.height <= 740.5 and not keys.overlaps(tab.bounding_box(css(".slice")))
}

test "every control shows without scrolling on a laptop" {
  (width, height) = each((1280, 800), (1366, 660))
  tab = open_tab("/")
  tab.resize(width, height)
  keys = tab.bounding_box(css(".instrument > footer"))
  for panel in tab.bounding_boxes(css(".panel")) { expect panel.y + panel.height <= keys.y }
}

test "nothing breaks under random use" {
  set_time_limit(120s)
  open_tab("/").run_random_steps(60)
}

test "Volume that was left at 0 can be raised once the phone is upright"
    with Speaker = FakeSpeaker {} {
  tab = open_tab("/")
  tab.resize(844, 390)
  tab.type("Volume", "0")
  tab.resize(390, 844)
  expect tab.is_visible("Volume")
  tab.click("Volume")
  tab.key_down("h")
  expect sounding() == ["A4"] and (Speaker.mix.calls.last()?.args.levels.volume else 0.0) > 0.2
}

test "at any width, every control above the keys is on the screen, with room of its own" {
  set_time_limit(5m)
  tab = open_tab("/")
  tab.press("v")
  for width in [320, 340, 360, 375, 390, 430, 480, 540, 600, 699, 700, 844, 1023, 1024, 1920] {
    tab.resize(width, 740)
    controls = ["Stop the tune", css(".hold"), "Octave down", "Octave up", "Volume", css(".pace")]
    for control in controls { expect tab.is_visible(control) }
    boxes = controls.map(control => tab.bounding_box(control))
    expect_room_of_their_own(tab, boxes)
    for box in boxes {
      expect box.x >= 0.0 and box.x + box.width <= F64(width) and box.y + box.height <= 740.0
    }

    expect tab.bounding_box("Volume").width >= 75.0
  }
}
