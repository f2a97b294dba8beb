import test_tabs { BrowserTab, css, open_tab }
import ../helpers { attributes, drawn_orbit, lap_summary }
import ../measure { strength_in }
import ../rules/color { Color }

with test_tabs

fn line_heights(tab: BrowserTab) -> List<F64> {
  points = tab.attribute(css(".heard"), "points") else ""
  points.split(' ').list().filter_map(point => point.cut(',').1?.to_float())
}

test "the lap shows the colors crossed, in order and at their heights" {
  tab = open_tab("/")
  expect lap_summary(tab) == "Repeats 6 times, so it runs at 1/6 speed"
  expect tab.count(css(".cycle-mark")) == 5

  // It starts in the middle of a petal, and crosses a leaf on the way to the next.
  crossed: List<Color> = [:ruby, :pearl, :jade, :aqua, :jade, :pearl, :ruby]
  expect tab.count(css(".bands rect")) == 6 * 6 + 1
  expect attributes(tab, ".bands rect", "fill")[..7] == crossed.map(color => "{color.paint}")
  expect attributes(tab, ".bands rect", "y")[..4] == ["-44", "-16", "-2", "-2"]
  expect attributes(tab, ".bands rect", "height")[..4] == ["46", "18", "18", "32"]
  expect line_heights(tab)[0].is_near(-42.0, 0.5) and line_heights(tab)[60].is_near(28.0, 0.5)
}

test "an orbit within the flower's heart is flat, and says why" {
  tab = open_tab("/")
  tab.type("Size", "100")
  expect lap_summary(tab) == "Silent: it's all amber"
  expect attributes(tab, ".bands rect", "width") == ["360"]
  expect line_heights(tab) == List.filled(721, -28.0)
}

test "an odd flower repeats only once its orbit is both centered and round" {
  tab = open_tab("/")
  tab.click("Poppy")
  tab.type("Tilt", "40")
  expect drawn_orbit(tab) == "translate(190 -260) rotate(40) 240 by 300"
  tab.click("Center")
  expect lap_summary(tab) == "No repeat, so it runs at full speed"
  tab.click("Round")
  expect drawn_orbit(tab) == "translate(0 0) rotate(40) 300 by 300"
  expect lap_summary(tab) == "Repeats 5 times, so it runs at 1/5 speed"
}

// The chart is 360 wide, and by hand, the orbit leaves the first petal's core after 12.9 degrees.
test "the blocks and the cycles' marks are where the orbit meets them" {
  tab = open_tab("/")
  starts = attributes(tab, ".bands rect", "x").filter_map(x => x.to_float())
  expect starts[0] == 0.0 and starts[1].is_near(12.9, 0.1) and starts[6].is_near(47.1, 0.1)
  expect tab.attribute(css(".bands + .cycle-mark"), "x1") == "60"
}

// A strength of 1 is three levels, of 14 each.
fn drawn_strength(tab: BrowserTab, ripples: Int) -> Text {
  heights = line_heights(tab)
  (strength_in(720, F64(ripples), i => heights[i]) / 42.0).to_fixed(3)
}

test "the white line has Body in it" {
  tab = open_tab("/")
  tab.type("Squeeze", "2")
  expect [2, 4, 6].map(ripples => drawn_strength(tab, ripples)) == ["0.011", "0.031", "0.830"]
  tab.type("Body", "50")
  expect [2, 4, 6].map(ripples => drawn_strength(tab, ripples)) == ["0.500", "0.031", "0.830"]
}

test "the chart is flattened only when the line wouldn't fit, and the blocks go with it" {
  tab = open_tab("/")
  tab.type("Squeeze", "2")
  expect tab.attribute(css(".heard"), "transform") == "scale(1 1)"
  tab.type("Body", "100")
  expect tab.attribute(css(".bands"), "transform") == tab.attribute(css(".heard"), "transform")
  chart = tab.bounding_box(css("[aria-label='One lap'] svg"))
  line = tab.bounding_box(css(".heard"))
  expect line.y >= chart.y - 1.0 and line.y + line.height <= chart.y + chart.height + 1.0
  expect line.height > 0.7 * chart.height
}
