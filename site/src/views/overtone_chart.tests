import test_tabs { BrowserTab, css, open_tab }
import ../helpers { number }

with test_tabs

fn allowed(tab: BrowserTab) -> List<Int> {
  List
    .filled_by(48, i => i + 1)
    .filter(n => tab.count(css(".overtone:nth-of-type({n}) .slot")) == 1)
}

test "the bars allow multiples of six, then even numbers once squeezed, then all when off center" {
  tab = open_tab("/")
  expect allowed(tab) == [6, 12, 18, 24, 30, 36, 42, 48]
  expect tab.texts(css(".pitch text")) == ["6"] and tab.count(css(".canceled")) == 40
  expect tab.is_visible("Symmetry allows only multiples of 6")
  tab.type("Squeeze", "30")
  expect allowed(tab) == List.filled_by(24, i => 2 * i + 2)
  tab.click("Poppy")
  expect allowed(tab).size == 48 and tab.texts(css(".pitch text")) == ["1"]
}

// At 200, the orbit runs through twelve ruby dots of radius 26 on amber. Each covers 14.9 degrees
// of its 30, so the wave is nearly square, and a third of the tallest height from top to bottom.
// Its odd harmonics are 2 / (3 pi n), and Daisy's melt leaves 0.732 of the third.
test "the bars' heights are those of a square wave, when the orbit traces one" {
  tab = open_tab("/")
  tab.click("Daisy")
  tab.type("Size", "200")
  expect number(tab, ".overtone:nth-of-type(12) .bar", "height") == 32.6
  expect number(tab, ".overtone:nth-of-type(24) .bar", "height") < 4.0
  expect number(tab, ".overtone:nth-of-type(36) .bar", "height") == 16.1
}

test "the bars stand on the baseline, evenly spaced" {
  tab = open_tab("/")
  expect number(tab, ".pitch .bar", "y") == -number(tab, ".pitch .bar", "height")

  // Each of the 48 has 7.75 of the chart's width, and five come before the sixth.
  expect tab.attribute(css(".pitch"), "transform") == "translate(38.75 0)"
}

test "an orbit within one color allows no overtone, and marks no pitch" {
  tab = open_tab("/")
  tab.type("Size", "100")
  expect allowed(tab) == [] and tab.count(css(".canceled")) == 48
  expect tab.count(css(".pitch")) == 0 and tab.count(css(".overtone text")) == 0
}
