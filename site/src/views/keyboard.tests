import test_tabs { BrowserTab, css, open_tab }
import ../helpers { FakeSpeaker, sounding }
import ../state/speaker { Speaker }

with test_tabs, Speaker = FakeSpeaker {}

fn tab_to_the_keys(tab: BrowserTab) {
  tab.focus("Volume")
  tab.press("tab")
}

test "the lowest key, which no letter reaches, can be played without a mouse" {
  tab = open_tab("/")
  for _ in 0..2 { tab.press("z") }
  tab_to_the_keys(tab)
  for _ in 0..12 { tab.press("left") }
  tab.press("enter")
  expect sounding() == ["C1"]
}

test "Tab and the arrows reach every key that's drawn, and one more Tab leaves them" {
  set_time_limit(5m)
  tab = open_tab("/")
  shift = each("z", "x")
  for _ in 0..2 { tab.press(shift) }
  drawn = tab.count(css(".piano button"))
  tab_to_the_keys(tab)
  for _ in 0..drawn { tab.press("left") }
  for number in 1..=drawn {
    tab.press("enter")
    expect sounding() == [tab.name_of(css(".piano button:nth-of-type({number})"))]
    tab.press("right")
  }

  tab.press("shift+tab")
  expect tab.is_focused("Volume")
}

test "Tab still finds the keys once the one that had the focus has gone off the screen" {
  tab = open_tab("/")
  tab_to_the_keys(tab)
  tab.press("left")
  tab.click("Octave up")
  tab_to_the_keys(tab)
  tab.press("enter")
  expect sounding() == ["C5"]
}
