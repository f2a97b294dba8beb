// The patch that's being worked on. A drag or a slider adjusts it many times and then settles it,
// which makes one step to undo.
import storage
import extra/undo { History }
import ../rules/flower { Flower }
import ../rules/gallery
import ../rules/link
import ../rules/orbit { Orbit }
import ../rules/patch { Patch, Shaping }
import ../rules/travel { Terminus, Time }

// A new tab starts with the patch that was changed last. From then on it has one of its own, so
// that one tab never changes the flower in another, even across a reload.
live latest = storage.slot("patch", gallery.lotus)
live own = storage.slot("patch", @latest.value, area: :session, shows_notice: false)

pub var patch: Patch = @own.value

// `arrival` goes up when one flower replaces another, so that Undo can tell that from an edit.
data Version { patch: Patch, arrival: Int = 0 }

var settled = Version { patch: @patch }

// The flower that's here, as it was when it was discarded from the shelf.
var discarded: Patch? = load_discarded()

// It forgets nothing, since an arrow key on a slider can make a thousand steps in half a minute.
var history = History<Version>.new(max_steps: Size.largest())

var last_chosen = Terminus.start

pub live flower = @patch.flower
pub live shaping = @patch.shaping
pub live travels = @patch.travel.is_on

// The end that the controls work on, and its orbit.
pub live chosen: Terminus = if @travels { @last_chosen } else { :start }
pub live orbit = @patch.orbit_at(@chosen)

pub live can_undo = @patch != @settled.patch or @history.can_undo()
pub live can_redo = @patch == @settled.patch and @history.can_redo()

// This doesn't wait for a step to be settled, since the page may be closed first.
task save {
  restart on @patch, @discarded

  if @patch != @own.value {
    @latest.set(@patch)
    pass_on_discarded()
  }

  @own.set(@patch)
  _ = Storage.set(:session, "discarded", @discarded.map(link.code_of))
}

fn load_discarded() -> Patch? {
  code = if @own.found is none {
    Storage.get(:local, "discarded")
  } else {
    Storage.get(:session, "discarded")
  }

  link.patch_of(try code)
}

// A new tab that starts with a discarded flower has to know that. This isn't a slot, which would
// take room in a full browser even when nothing is discarded.
fn pass_on_discarded() {
  _ = Storage.set(:local, "discarded", @discarded.map(link.code_of))
}

// In a full browser, the room that a discard made is for the shelf first.
pub fn with_all_room(save: fn()) {
  code = Storage.get(:local, "discarded")
  _ = Storage.set(:local, "discarded", none)
  save()
  _ = Storage.set(:local, "discarded", code)
}

pub fn set_discarded(patch: Patch?) {
  @discarded = patch
  if @patch == @latest.value { pass_on_discarded() }
}

pub fn is_discarded(patch: Patch) -> Bool {
  @discarded is some(discarded) and link.is_same(discarded, patch)
}

pub fn has_discarded_glass() -> Bool {
  @discarded is some(discarded) and discarded.flower.has_same_glass(@flower)
}

// A discard lasts until another flower takes its place.
fn note_arrival() {
  if @discarded is not none and not is_discarded(@patch) { set_discarded(none) }
}

pub fn adjust_flower<R: Owned>(adjust: pure fn(edit Flower) -> R) -> R {
  adjust(edit @patch.flower)
}

pub fn adjust_orbit(orbit: Orbit) {
  terminus = @chosen
  @patch.set_orbit(terminus, orbit)
}

pub fn adjust_time(time: Time) { @patch.travel.time = time }
pub fn adjust_shaping(shaping: Shaping) { @patch.shaping = shaping }

pub fn settle() {
  if @patch == @settled.patch { return }
  @history.record(@settled)
  @settled.patch = @patch
}

// Takes back the adjustments that haven't been settled.
pub fn revert() { @patch = @settled.patch }

// Puts another flower in this one's place, as a step of its own.
pub fn change(patch: Patch) {
  settle()
  if patch != @patch {
    @patch = patch
    settle()
    @settled.arrival += 1
  }

  note_arrival()
}

pub fn change_flower(make_change: pure fn(edit Flower)) {
  settle()
  make_change(edit @patch.flower)
  settle()
}

pub fn change_orbit(orbit: Orbit) {
  settle()
  adjust_orbit(orbit)
  settle()
}

pub fn switch_travel(is_on: Bool) {
  settle()
  @patch.travel = @patch.travel.switched(is_on, @patch.orbit)
  settle()
}

pub fn switch_return(returns: Bool) {
  settle()
  @patch.travel.returns = returns
  settle()
}

pub fn choose(terminus: Terminus) { @last_chosen = terminus }

pub fn step_back() {
  settle()
  left = @settled.arrival
  @history.undo(edit @settled)
  revert()
  if @settled.arrival != left { note_arrival() }
}

pub fn step_forward() {
  settle()
  left = @settled.arrival
  @history.redo(edit @settled)
  revert()
  if @settled.arrival != left { note_arrival() }
}
