import random
import test_tabs { BrowserTab, css, open_tab, wait }
import ../helpers { rod_count, shown_code, shown_patch }
import ../rules/link

with test_tabs

fn kept_names(tab: BrowserTab) -> List<Text> { tab.texts(css(".shelf .piece"))[6..] }

test "a kept flower comes back with its orbit and voice, even after a reload" {
  tab = open_tab("/")
  for label in ["Repeats", "Squeeze", "Melt"] { tab.type(label, "9") }
  tab.click("Keep")
  tab.click("Daisy")
  tab.reload()
  tab.click("No. 1")
  for label in ["Repeats", "Squeeze", "Melt"] { expect tab.value(label) == "9" }
}

test "a discarded flower can be put back, and is never on the shelf twice" {
  tab = open_tab("/")
  tab.click("Keep")
  tab.click("Discard")
  expect kept_names(tab).is_empty()
  tab.click(each("Keep", "Daisy"))
  tab.click("Put it back")
  expect kept_names(tab) == ["No. 1"]
}

test "two tabs share the shelf, and each has its own flower" {
  (first, second) = (open_tab("/"), open_tab("/"))
  first.type("Repeats", "3")
  second.type("Repeats", "4")
  first.click("Keep")
  second.click("Keep")
  expect kept_names(first) == ["No. 1", "No. 2"] and first.value("Repeats") == "3"
}

test "a double click on Keep doesn't go on to discard the flower" {
  tab = open_tab("/")
  tab.double_click("Keep")
  expect kept_names(tab) == ["No. 1"]
}

const shelved = "The flower that was here is now on the shelf."

fn add_rod(tab: BrowserTab) {
  tab.click("Add rods")
  tab.press_in("The slice", "enter")
}

fn move_orbit(tab: BrowserTab) {
  tab.click("Orbit")
  tab.press_in("The slice", "right")
}

test "a flower that I made outlasts a look at another, and browsing doesn't crowd the shelf" {
  set_time_limit(2m)
  tab = open_tab("/")
  add_rod(tab)
  tab.click("Daisy")
  expect tab.is_visible(shelved)
  tab.reload()
  tab.click("No. 1")
  expect rod_count(tab) == 7

  tab.click("Poppy")
  move_orbit(tab)
  for label in ["Surprise", "Surprise", "Surprise", "Lotus"] { tab.click(label) }
  expect kept_names(tab) == ["No. 1"] and not tab.is_visible(shelved)

  tab.click("Surprise")
  tab.click(if tab.is_checked("Ground: Ink") { "Ground: Ruby" } else { "Ground: Ink" })
  mine = shown_code(tab)
  tab.reload()
  tab.click("Aster")
  expect kept_names(tab) == ["No. 1", "No. 2"]
  tab.click("No. 2")
  expect shown_code(tab) == mine
}

test "whichever part of the glass is mine, it's shelved with its orbit and sound" {
  set_time_limit(5m)
  tab = open_tab("/")
  tab.click(each("Daisy", "Surprise"))
  each(Step.add_rod, Step.nudge_rod, Step.change_repeats, Step.change_ground).take_in(tab)
  move_orbit(tab)
  tab.type("Melt", "9")
  mine = shown_code(tab)
  tab.click(each("Poppy", "Surprise"))
  expect tab.is_visible(shelved) and shown_code(tab) != mine
  tab.reload()
  expect kept_names(tab) == ["No. 1"]
  tab.click("No. 1")
  expect shown_code(tab) == mine
}

type Step =
  | add_rod
  | nudge_rod
  | change_repeats
  | change_ground
  | move_orbit
  | clear
  | undo
  | reload
  | surprise
  | take_poppy
  | take_last

fn Step.take_in(self, tab: BrowserTab) {
  match self {
    :add_rod => add_rod(tab)
    :nudge_rod => if rod_count(tab) > 0 {
      tab.click("Edit rods")
      tab.click(css(".layers > li:last-of-type .layer"))
      tab.press_in("The slice", "up")
    }
    :change_repeats => tab.type("Repeats", if tab.value("Repeats") == "2" { "3" } else { "2" })
    :change_ground =>
      tab.click(if tab.is_checked("Ground: Ink") { "Ground: Ruby" } else { "Ground: Ink" })
    :move_orbit => move_orbit(tab)
    :clear => if rod_count(tab) > 0 { tab.click("Clear") }
    :undo => tab.press("ctrl+z")
    :reload => tab.reload()
    :surprise => tab.click("Surprise")
    :take_poppy => tab.click("Poppy")
    :take_last => tab.click(css(".shelf button:last-of-type"))
  }
}

// A patch's repeats, ground and rods, as they'd be in a link with nothing else.
fn glass_of(patch: Patch) -> Text {
  link.code_of(Patch { ..gallery.lotus, flower: patch.flower })
}

// These run in Chromium, so there are a few long runs and not hundreds of short ones.
test "after any run of steps, the shelf has just the glass that would have been lost" {
  set_time_limit(10m)
  var dice = random.new(each(0..6))
  steps = List.filled_by(30, _ => Step.all[dice.below(Step.all.size)])
  tab = open_tab("/")
  var needs_no_keeping = Set.of(gallery.exhibits.map(exhibit => glass_of(exhibit.patch)))
  var expected = List<Patch>()
  for step in steps {
    if step is :surprise | :take_poppy | :take_last {
      own = shown_patch(tab)
      if rod_count(tab) > 0 and not needs_no_keeping.has(glass_of(own)) {
        needs_no_keeping.add(glass_of(own))
        expected.push(own)
      }
    }

    step.take_in(tab)
    if step == :surprise { needs_no_keeping.add(glass_of(shown_patch(tab))) }
    expect kept_names(tab).size == expected.size
  }

  for i, patch in expected {
    tab.click("No. {i + 1}")
    expect shown_patch(tab) == patch
  }
}

test "a surprise that I haven't changed isn't shelved, however I came back to it" {
  set_time_limit(5m)
  var tab = open_tab("/")
  tab.click("Surprise")
  move_orbit(tab)
  match each("reload", "new tab", "undo", "change back") {
    "reload" => tab.reload()
    "new tab" => tab = open_tab("/")
    "undo" => for label in ["Surprise", "Undo"] { tab.click(label) }
    else => for repeats in ["2", tab.value("Repeats")] { tab.type("Repeats", repeats) }
  }

  tab.click("Lotus")
  expect kept_names(tab).is_empty()
}

// A link doesn't carry the rods' ids, so removing a rod makes this one come back with others.
test "glass that's on the shelf isn't shelved again because its rods are numbered differently" {
  tab = open_tab("/")
  for label in ["Edit rods", "Rod 1, ink", "Remove it", "Keep"] { tab.click(label) }
  tab.visit("/#{shown_code(tab)}")
  tab.click("Daisy")
  expect kept_names(tab) == ["No. 1"]
}

test "my flower is shelved again if another tab has discarded it" {
  mine = open_tab("/")
  add_rod(mine)
  mine.click("Keep")
  open_tab("/").click("Discard")
  mine.click("Daisy")
  mine.reload()
  mine.click("No. 1")
  expect rod_count(mine) == 7
}

test "my flower stays where it is while the shelf can't be saved" {
  set_time_limit(2m)
  tab = open_tab("/")
  add_rod(tab)
  tab.set_storage_full(true)
  for label in ["Daisy", "Daisy", "Surprise"] { tab.click(label) }
  expect tab.has_text(css(".toasts"), "couldn't save the shelf") and not tab.is_visible(shelved)
  expect rod_count(tab) == 7
  tab.visit("/#5.3_-10.20.300.40.50_1.2.3.4.5_6.-1.80.200.500.3600")
  expect rod_count(tab) == 7

  tab.set_storage_full(false)
  tab.click("Daisy")
  expect rod_count(tab) == 5
  tab.reload()
  tab.click("No. 1")
  expect rod_count(tab) == 7
}

test "a full browser doesn't stop me from browsing" {
  tab = open_tab("/")
  tab.set_storage_full(true)
  for label in ["Keep", "Surprise", "Surprise", "Daisy"] { tab.click(label) }
  expect tab.value("Repeats") == "12" and kept_names(tab) == ["No. 1"]
}

fn keep_with_repeats(tab: BrowserTab, repeats: Str) {
  tab.type("Repeats", repeats)
  tab.click("Keep")
}

// Lotus with 3 repeats, which has just been kept and discarded.
fn open_discarded() -> BrowserTab {
  tab = open_tab("/")
  keep_with_repeats(tab, "3")
  tab.click("Discard")
  tab
}

test "I can tidy the shelf by pressing and discarding each flower in turn" {
  tab = open_tab("/")
  for repeats in ["3", "4", "5"] { keep_with_repeats(tab, repeats) }
  for label in ["No. 1", "Discard", "No. 2", "Discard", "No. 3", "Discard", "Lotus"] {
    tab.click(label)
  }

  expect kept_names(tab).is_empty()
  tab.reload()
  expect kept_names(tab).is_empty()
}

test "a discarded flower stays on the slice and off the shelf, after a reload or in a new tab" {
  set_time_limit(2m)
  var tab = open_discarded()
  if each(true, false) { tab.reload() } else { tab = open_tab("/") }
  expect tab.value("Repeats") == "3"
  other = each("Daisy", "Surprise", "link")
  if other == "link" {
    tab.visit("/#{link.code_of(gallery.exhibits[2].patch)}")
  } else {
    tab.click(other)
  }

  expect tab.is_enabled("Undo") and kept_names(tab).is_empty()
}

test "a link that opens in a new tab doesn't bring back a discarded flower" {
  open_discarded().close()
  tab = open_tab("/#{link.code_of(gallery.lotus)}")
  expect tab.value("Repeats") == "6" and kept_names(tab).is_empty()
}

test "a discarded flower is shelved once it's changed, and so is the same glass if it's made again" {
  tab = open_discarded()
  tab.type("Repeats", "4")
  tab.click("Daisy")
  expect kept_names(tab) == ["No. 1"]
  tab.click("Lotus")
  tab.type("Repeats", "3")
  tab.click("Daisy")
  expect kept_names(tab) == ["No. 1", "No. 2"]
  for (name, repeats) in [("No. 1", "4"), ("No. 2", "3")] {
    tab.click(name)
    expect tab.value("Repeats") == repeats
  }
}

test "a discard outlasts Clear and Undo" {
  tab = open_discarded()
  for label in ["Clear", "Undo"] { tab.click(label) }
  expect rod_count(tab) == 6 and tab.value("Repeats") == "3"
  tab.click("Daisy")
  expect tab.value("Repeats") == "12" and kept_names(tab).is_empty()
}

test "a discarded flower whose sound is new is shelved by a link, and not by another flower" {
  tab = open_discarded()
  tab.type("Melt", "80")
  if each(true, false) {
    tab.click("Daisy")
    expect tab.value("Repeats") == "12" and kept_names(tab).is_empty()
  } else {
    tab.visit("/#{link.code_of(gallery.exhibits[2].patch)}")
    expect tab.value("Repeats") == "5" and kept_names(tab) == ["No. 1"]
    tab.click("No. 1")
    expect tab.value("Repeats") == "3" and tab.value("Melt") == "80"
  }
}

// These are what an earlier build saved after Repeats 3, Keep, Repeats 4, Keep and Discard.
const old_patch = `{"flower":{"repeats":4,"ground":"cobalt","layers":[{"id":0,"rod":{"color":"ink","radius":860,"stretch":100,"distance":0,"angle":0}},{"id":1,"rod":{"color":"aqua","casing":"jade","radius":135,"stretch":230,"distance":620,"angle":3600}},{"id":2,"rod":{"color":"ruby","casing":"pearl","radius":175,"stretch":210,"distance":440,"angle":0}},{"id":3,"rod":{"color":"amber","casing":"pearl","radius":55,"stretch":100,"distance":895,"angle":0}},{"id":4,"rod":{"color":"amber","casing":"cobalt","radius":190,"stretch":100,"distance":0,"angle":0}},{"id":5,"rod":{"color":"pearl","radius":24,"stretch":100,"distance":154,"angle":3600}}]},"orbit":{"x":0,"y":0,"radius":480,"squeeze":0,"tilt":0},"shaping":{"breath":0,"melt":25,"body":0,"attack":10,"release":35,"room":30},"travel":{"is_on":false,"time":100,"returns":false}}`
const old_shelf = `[{"number":1,"patch":` + old_patch.replace(`"repeats":4`, `"repeats":3`) + `}]`
const old_discard = "v139.3437347837_4.0_0.0.480.0.0_0.25.10.35.30_3.-1.860.100.0.0_1.2.135.230.620.3600_6.4.175.210.440.0_5.4.55.100.895.0_5.0.190.100.0.0_4.-1.24.100.154.3600"

test "a discard that an earlier build saved still holds, in the same tab or a new one" {
  var tab = open_tab("/")
  tab.store(:local, "shelf", old_shelf, is_heard: false)
  for (key, text) in [("patch", old_patch[..]), ("discarded", old_discard[..])] {
    tab.store(:local, key, text, is_heard: false)
    tab.store(:session, key, text, is_heard: false)
  }

  if each(true, false) { tab.reload() } else { tab = open_tab("/") }
  expect tab.value("Repeats") == "4"
  tab.click("Daisy")
  expect kept_names(tab) == ["No. 1"]
  tab.click("No. 1")
  expect tab.value("Repeats") == "3"
}

test "a tab that already had the flower still shelves it, and its reload doesn't end the discard" {
  first = open_tab("/")
  keep_with_repeats(first, "3")
  second = open_tab("/")
  first.click("Discard")
  second.reload()
  open_tab("/").click("Daisy")
  expect kept_names(first).is_empty()
  second.click("Daisy")
  expect kept_names(first) == ["No. 1"]
}

// A model of the shelf's rules, for flowers that are Lotus but for their repeats and their Melt.
// `arrival` goes up each time that one flower replaces another.
data Variation { repeats: Int = 6, melt: Int = 25 }
data Shown { variation: Variation = Variation {}, arrival: Int = 0 }

data ShelfModel {
  shown: Shown = Shown {},
  shelf: List<Variation> = [],
  discarded: Variation? = none,
  can_put_back: Variation? = none,
  past: List<Shown> = [],
  future: List<Shown> = [],
}

fn ShelfModel.keep(edit self, variation: Variation) {
  if not @shelf.has(variation) { @shelf.push(variation) }
  if @discarded == variation { @discarded = none }
}

fn ShelfModel.show(edit self, shown: Shown) {
  if shown.arrival != @shown.arrival and @discarded != shown.variation { @discarded = none }
  @shown = shown
}

fn ShelfModel.step_to(edit self, variation: Variation, arrivals: Int = 0) {
  if variation == @shown.variation {
    if arrivals > 0 and @discarded != variation { @discarded = none }
    return
  }

  @past.push(@shown)
  @future = []
  @show(Shown { variation, arrival: @shown.arrival + arrivals })
}

fn ShelfModel.open(edit self, other: Variation, by_link: Bool = false) {
  own = @shown.variation
  var need_no_keeping = @shelf + [Variation {}]
  if @discarded is some(discarded) { need_no_keeping.push(discarded) }
  is_safe = if by_link {
    own == other or need_no_keeping.has(own)
  } else {
    need_no_keeping.any(safe => safe.repeats == own.repeats)
  }

  if not is_safe { @keep(own) }
  @step_to(other, arrivals: 1)
}

type Chore =
  | repeats
  | melt
  | keep
  | discard
  | put_back
  | take_lotus
  | take_first
  | link
  | undo
  | redo
  | reload
  | new_tab

fn Chore.take_in(self, edit tab: BrowserTab, edit model: ShelfModel) {
  own = copy model.shown.variation
  match self {
    :repeats => {
      repeats = if own.repeats == 3 { 4 } else { 3 }
      tab.type("Repeats", "{repeats}")
      tab.press("enter")
      model.step_to(Variation { ..own, repeats })
    }
    :melt => {
      melt = if own.melt == 25 { 9 } else { 25 }
      tab.type("Melt", "{melt}")
      tab.press("enter")
      model.step_to(Variation { ..own, melt })
    }
    :keep => if not model.shelf.has(own) {
      tab.click("Keep")
      model.keep(own)
    }
    :discard => {
      Chore.keep.take_in(edit tab, edit model)
      wait(11s)  // The last Put it back goes.
      tab.click("Discard")
      model.shelf.retain(kept => kept != own)
      model.discarded = own
      model.can_put_back = own
    }
    :put_back => if model.can_put_back.take() is some(variation) {
      tab.press_in("Put it back", "enter")
      model.keep(variation)
    }
    :take_lotus => {
      tab.click("Lotus")
      model.open(Variation {})
    }
    :take_first => if copy model.shelf.first() is some(first) {
      tab.click(kept_names(tab)[0])
      model.open(first)
    }
    :link => {
      var shared = gallery.lotus
      shared.flower.repeats = 4
      tab.visit("/#{link.code_of(shared)}")
      model.open(Variation { repeats: 4 }, by_link: true)
    }
    :undo => if model.past.pop() is some(earlier) {
      tab.press("ctrl+z")
      model.future.push(model.shown)
      model.show(earlier)
    }
    :redo => if model.future.pop() is some(later) {
      tab.press("ctrl+shift+z")
      model.past.push(model.shown)
      model.show(later)
    }
    :reload | :new_tab => {
      if self == :reload {
        tab.reload()
      } else {
        tab.close()
        tab = open_tab("/")
      }

      model = ShelfModel { shown: model.shown, shelf: model.shelf, discarded: model.discarded }
    }
  }
}

fn saved_variations(tab: BrowserTab) -> List<Variation> {
  json.decode<List<Keepsake>>(tab.stored(:local, "shelf") else "[]").map(kept => {
    Variation { repeats: kept.patch.flower.repeats, melt: kept.patch.shaping.melt }
  })
}

fn follows_the_model(chores: [Chore]) {
  var tab = open_tab("/"), model = ShelfModel {}
  for chore in chores {
    chore.take_in(edit tab, edit model)
    own = model.shown.variation
    expect (tab.value("Repeats"), tab.value("Melt")) == ("{own.repeats}", "{own.melt}")
    expect saved_variations(tab) == model.shelf
  }
}

test "whatever follows a discard, nothing of mine is lost and nothing discarded comes back" {
  set_time_limit(10m)
  var dice = random.new(each(0..50))
  chores = List.filled_by(8, _ => Chore.all[dice.below(Chore.all.size)])
  follows_the_model([Chore.repeats, Chore.discard] + chores + [Chore.take_lotus])
}

test "a discard outlasts a change that's taken back, even in a new tab" {
  follows_the_model([:repeats, :discard, :repeats, :new_tab, :repeats, :take_lotus])
}

test "Undo and Redo end a discard only when they bring in another flower" {
  if each(true, false) {
    follows_the_model([:repeats, :discard, :undo, :redo, :take_lotus])
  } else {
    follows_the_model([:repeats, :take_lotus, :take_first, :discard, :undo, :repeats, :take_lotus])
  }
}

test "with storage full, I can discard another flower while mine stays on the slice" {
  tab = open_tab("/")
  keep_with_repeats(tab, "3")
  tab.set_storage_full(true)
  tab.type("Repeats", "5")
  tab.click("Daisy")
  expect tab.value("Repeats") == "5" and tab.has_text(css(".toasts"), "press the bin beside")

  // A test's full storage refuses even a smaller shelf. test/mishaps.mjs fills a real one.
  tab.set_storage_full(false)
  tab.click("Discard No. 1")
  expect tab.value("Repeats") == "5"
  tab.click("Daisy")
  expect tab.value("Repeats") == "12"
  tab.reload()
  expect saved_variations(tab) == [Variation { repeats: 5 }]
}

test "whatever was refused, any other flower can be discarded by mouse, touch or keyboard" {
  set_time_limit(10m)
  (width, refused, hand) =
    each((1280, "No. 1", "mouse"), (390, "Surprise", "touch"), (320, "link", "keyboard"))
  gone = each(0..3)
  tab = open_tab("/")
  for repeats in ["2", "3", "4"] { keep_with_repeats(tab, repeats) }
  expect tab.count(css(".bin")) == 0
  tab.resize(width, 740)
  tab.set_storage_full(true)
  tab.type("Repeats", "5")
  if refused == "link" { tab.visit("/#{link.code_of(gallery.lotus)}") } else { tab.click(refused) }

  // Each bin comes straight after its flower, and the message doesn't cover it.
  bin = "Discard No. {gone + 1}"
  tab.focus(bin)
  (flower, box) = (tab.bounding_box("No. {gone + 1}"), tab.bounding_box(bin))
  expect box.x.is_near(flower.x + flower.width, 1.0) and box.width >= 24.0
  expect not box.overlaps(tab.bounding_box(css(".toast")))
  expect tab.count(css(".bin")) == 3 and not tab.overflows_horizontally(css("html"))

  tab.set_storage_full(false)
  match hand {
    "mouse" => tab.double_click(bin)
    "touch" => tab.tap(bin)
    else => tab.press("enter")
  }

  expect tab.value("Repeats") == "5" and tab.count(css(".bin")) == 0
  expect saved_variations(tab).map(kept => kept.repeats) == [2, 3, 4, 5].filter(n => n != gone + 2)
}
