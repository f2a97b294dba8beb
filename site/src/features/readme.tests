import test_tabs { css, open_tab, wait }
import ../helpers { PlayingSpeaker, expect_strength, heard, lap_summary, sounding }
import ../state/speaker { Speaker }

with test_tabs, Speaker = PlayingSpeaker {}

test "README.md's example runs as it's shown" {
  tab = open_tab("/")
  tab.click("Hold")
  tab.press("h")
  wait(200ms)
  expect tab.is_visible("A4 is 440.0 Hz: 73.3 laps a second, with 6 cycles in each")
  expect tab.count(css(".comet")) == 1
  expect_strength(100, 440.0, 0.854)

  tab.type("Squeeze", "2")
  wait(200ms)
  expect tab.has_text(css(".pace"), "but mostly 1320.0 Hz")
  expect_strength(300, 440.0, 0.011)
  expect_strength(300, 1320.0, 0.830)

  tab.type("Body", "50")
  wait(200ms)
  expect tab.has_text(css(".pace"), "A4 is 440.0 Hz: ")
  expect_strength(500, 440.0, 0.5)

  tab.type("Size", "100")
  wait(200ms)
  expect tab.is_visible("10.0%") and lap_summary(tab) == "Silent: it's all amber"
  expect heard(700, 800).all(sample => sample == 0.0)

  tab.press("escape")
  expect sounding().is_empty()
}
