import test_tabs { BrowserTab, css, open_tab }
import ../helpers { attributes, copies, drag, lap_summary, paint, pull, rod_count, shown_patch }
import ../rules/color { Color }

with test_tabs

test "a rod that's added has a copy for each repeat, however many there come to be" {
  tab = open_tab("/")
  tab.click("Clear")
  expect lap_summary(tab) == "Silent: it's all cobalt"
  tab.press_in("The slice", "enter")
  for repeats in 2..=12 {
    tab.type("Repeats", "{repeats}")
    expect Set.of(copies(tab, 1)).size == repeats and copies(tab, 1).size == repeats
    expect attributes(tab, ".preview .body path", "transform") == copies(tab, 1)
    expect lap_summary(tab) == "Repeats {repeats} times, so it runs at 1/{repeats} speed"
  }
}

test "a rod of the chosen glass goes where it's let go, in one step" {
  tab = open_tab("/")
  tab.click("Clear")
  tab.type("Repeats", "4")
  tab.click("Color: Jade")
  tab.click("Casing: Ruby")
  expect tab.is_visible("Jade, height −1") and tab.is_visible("Ruby, height +3")
  drag(tab, (0.0, 300.0), (-300.0, 400.0))
  expect copies(tab, 1) == [36, 126, 216, 306].map(turn => "rotate({turn}.875) translate(0 -500)")
  expect paint(tab, 1, "core") == "#1f9e73" and paint(tab, 1, "body") == "#e02a4f"
  tab.click("Undo")
  expect rod_count(tab) == 0 and tab.value("Repeats") == "4"
}

test "a rod snaps to the middle, where there's one of it, and to a spoke" {
  tab = open_tab("/")
  tab.click("Add rods")
  pull(tab, (15.0, -20.0), (15.0, -20.0))
  expect copies(tab, 7).size == 1
  tab.point_at("The slice", 700.0, 10.0)
  expect copies(tab, 7)[1] == "rotate(90) translate(0 -700)"
  tab.press("escape")
  tab.pointer_up()
  expect rod_count(tab) == 6 and tab.is_disabled("Undo")
}

test "a rod that matches the ground can't be heard" {
  tab = open_tab("/")
  tab.click("Clear")
  tab.press_in("The slice", "enter")
  tab.click("Ground: Amber")
  expect lap_summary(tab) == "Silent: it's all amber"
  expect tab.attribute(css(".slice .ground"), "fill") == "#f7ad26"
}

test "a full bundle says so" {
  tab = open_tab("/")
  tab.type("Repeats", "2")
  tab.click("Add rods")
  for _ in 0..35 { tab.press_in("The slice", "enter") }
  expect rod_count(tab) == 40
  expect tab.is_visible("The bundle is full, at 40 rods. Remove one to make room.")
}

test "dragging any copy of a rod moves all six" {
  tab = open_tab("/")
  tab.click("Edit rods")
  drag(tab, (20.0, 900.0), (20.0, 705.0))
  expect copies(tab, 4)
    == [0, 60, 120, 180, 240, 300].map(turn => "rotate({turn}) translate(0 -700)")
  expect tab.count(css(".selection path")) == 6
  tab.press("shift+down")
  tab.press("right")
  expect copies(tab, 4)[0] == "rotate(1) translate(0 -650)"
}

test "a press picks the rod in front without moving it, and a press on the ground picks none" {
  tab = open_tab("/")
  tab.click("Edit rods")
  drag(tab, (50.0, 500.0), (50.0, 500.0))
  expect tab.is_checked("Color: Ruby") and tab.is_visible("17.5%") and tab.is_disabled("Undo")
  drag(tab, (940.0, 0.0), (940.0, 0.0))
  tab.press("delete")
  expect tab.count(css(".selection")) == 0 and rod_count(tab) == 6
}

test "a rod is recolored and removed with all its copies, and each can be undone" {
  tab = open_tab("/")
  tab.click("Edit rods")
  tab.click("Rod 3, ruby cased in pearl")
  tab.click("Casing: None")
  tab.click("Color: Amber")
  expect paint(tab, 3, "body") == "#f7ad26"
  tab.click("Remove all 6 copies")
  expect rod_count(tab) == 5 and copies(tab, 3)[0] == "rotate(0) translate(0 -895)"
  tab.click("Undo")
  tab.click("Undo")
  expect paint(tab, 3, "body") == "#e02a4f" and tab.is_checked("Color: Ruby")
}

test "a wide rod that's brought to the front hides the others from the orbit" {
  tab = open_tab("/")
  tab.click("Edit rods")
  tab.drag("Rod 1, ink", "Rod 5, amber cased in cobalt")
  expect lap_summary(tab) == "Silent: it's all ink" and rod_count(tab) == 6
}

// Each rod's outer color, as they're drawn from back to front.
fn stack(tab: BrowserTab) -> List<Color?> {
  List.filled_by(
    rod_count(tab),
    i => Color.all.first_where(color => paint(tab, i + 1, "body") == "{color.paint}"),
  )
}

test "the other rods keep their order when one is restacked, removed or added" {
  tab = open_tab("/")
  tab.click("Edit rods")
  expect stack(tab) == [:ink, :jade, :pearl, :pearl, :cobalt, :pearl]
  tab.drag("Rod 5, amber cased in cobalt", "Rod 2, aqua cased in jade")
  expect stack(tab) == [:ink, :cobalt, :jade, :pearl, :pearl, :pearl]
  tab.click("Rod 1, ink")
  tab.click("Remove it")
  tab.click("Add rods")
  tab.press_in("The slice", "enter")
  expect stack(tab) == [:cobalt, :jade, :pearl, :pearl, :pearl, :amber]
}

test "an empty flower has nothing to edit" {
  tab = open_tab("/")
  tab.click("Clear")
  tab.click("Edit rods")
  tab.press_in("The slice", "up")
  expect tab.is_visible("There are no rods to edit yet. Add some first.")
}

test "each surprise is a new flower, with an orbit that sounds" {
  tab = open_tab("/")
  tab.type("Size", "20")
  tab.click("Surprise")
  first = copies(tab, 2)
  tab.click("Surprise")
  expect copies(tab, 2) != first
    and lap_summary(tab).starts_with("Repeats {tab.value("Repeats")} times")
}

test "the Width and Petal sliders reshape the selected rod" {
  tab = open_tab("/")
  tab.click("Edit rods")
  tab.click("Rod 3, ruby cased in pearl")
  tab.type("Width", "0")
  tab.type("Petal", "300")
  expect tab.attribute(css(".selection path:first-of-type"), "d")
    == "M 0 -45 A 75 75 0 0 1 0 45 A 75 75 0 0 1 0 -45 Z"
  tab.type("Width", "100")
  expect tab.is_visible("90.0%") and lap_summary(tab) == "Silent: it's all ruby"
}

// Two sets of six matching rods. One is at 60%, and the other is halfway between at `distance`.
fn open_two_sets(distance: Int) -> BrowserTab {
  tab = open_tab("/#6.0_0.0.560.0.0_0.25.0.0.0_6.-1.80.100.600.0_6.-1.80.100.{distance}.3600")
  tab.click("Edit rods")
  tab
}

fn distances(tab: BrowserTab) -> List<Int> {
  shown_patch(tab).flower.rods().map(rod => Int(rod.distance))
}

test "a rod that's dragged near a matching rod's distance takes it, and can be dragged off again" {
  tab = open_two_sets(700)
  pull(tab, (700.0, 0.0), (610.0, 0.0))
  expect copies(tab, 2)[0] == "rotate(30) translate(0 -600)"
  expect tab.texts(css(".pace")) == ["C4 is 261.6 Hz: 21.8 laps a second, with 12 cycles in each"]
  for x in [620.0, 625.0] {
    tab.point_at("The slice", x, 0.0)
    expect copies(tab, 2)[0] == "rotate(30) translate(0 {-x})"
  }

  tab.pointer_up()
  expect distances(tab) == [600, 625]
}

test "a rod that doesn't match stays where it's dragged" {
  set_time_limit(2m)
  tab = open_two_sets(700)
  tab.click("Rod 2, ruby")
  match each("color", "casing", "size", "stretch") {
    "color" => tab.click("Color: Jade")
    "casing" => tab.click("Casing: Jade")
    "size" => tab.type("Width", "25")
    else => tab.type("Petal", "110")
  }

  drag(tab, (700.0, 0.0), (610.0, 0.0))
  expect distances(tab) == [600, 610]
}

test "a rod that's placed near a matching rod's distance takes it" {
  tab = open_two_sets(800)
  tab.click("Add rods")
  tab.click("Color: Ruby")
  drag(tab, (590.0, 0.0), (590.0, 0.0))
  expect distances(tab) == [600, 800, 600]
}

test "a link, a press that only picks a rod, and the arrow keys don't snap" {
  set_time_limit(2m)
  tab = open_two_sets(602)
  drag(tab, (602.0, 0.0), (602.0, 0.0))
  expect distances(tab) == [600, 602]
  tab.press_in("The slice", "up")
  expect distances(tab) == [600, 612]
  tab.click("Add rods")
  tab.click("Color: Ruby")
  for key in ["shift+up", "shift+up", "down", "enter"] { tab.press_in("The slice", key) }
  expect distances(tab) == [600, 612, 590]
}
