import test_tabs { css, open_tab }
import ../helpers { expect_room_of_their_own }

with test_tabs

test "from 320 pixels up, each of the Voice's sliders has room of its own" {
  set_time_limit(5m)
  tab = open_tab("/")
  for label in ["Melt", "Body", "Room"] { tab.type(label, "100") }
  for width in [320, 360, 430, 699, 700, 1023, 1024, 1280, 1920] {
    tab.resize(width, 800)
    expect not tab.overflows_horizontally(css(".sliders"))
    boxes = tab.bounding_boxes(css(".sliders input"))
    expect boxes.size == 5 and boxes.all(box => box.width >= 75.0)
    expect_room_of_their_own(tab, boxes)
  }
}

test "a window of 1280 by 800 shows Body and the keys without scrolling" {
  tab = open_tab("/")
  tab.resize(1280, 800)
  column = tab.bounding_box(css(".readouts"))
  panel = tab.bounding_box(css("[aria-label=Voice]"))
  keys = tab.bounding_box(css(".instrument > footer"))
  expect panel.y + panel.height <= column.y + column.height + 0.5 and keys.y + keys.height <= 800.5
}
