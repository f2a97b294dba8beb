import test_tabs { BrowserTab, open_tab }
import ../helpers { FakeSpeaker, sounding }
import ../state/speaker { Speaker }

with test_tabs, Speaker = FakeSpeaker {}

fn tab_to_the_keys(tab: BrowserTab) {
  tab.focus("Volume")
  tab.press("tab")
}

test "the lowest key, which no letter reaches, can be played without a mouse" {
  tab = open_tab("/")
  for _ in 0..2 { tab.press("z") }
  tab_to_the_keys(tab)
  for _ in 0..12 { tab.press("left") }
  tab.press("enter")
  expect sounding() == ["C1"]
}
