// The patch that's being worked on. A drag or a slider adjusts it many times and then settles it,
// which makes one step to undo.
import storage
import extra/undo { History }
import ../rules/flower { Flower }
import ../rules/gallery
import ../rules/orbit { Orbit }
import ../rules/patch { Patch, Shaping }
import ../rules/travel { Terminus, Time }

// A new tab starts with the patch that was changed last. From then on it has one of its own, so
// that one tab never changes the flower in another, even across a reload.
live latest = storage.slot("patch", gallery.lotus)
live own = storage.slot("patch", @latest.value, area: :session, shows_notice: false)

pub var patch: Patch = @own.value

// A tab is new if it had no patch of its own when the page loaded.
pub var is_new_tab = @own.found is none

// How many times this tab's patch has become the one that a new tab starts with.
pub var changes_saved = 0

// `arrival` goes up when one flower replaces another, so that Undo can tell that from an edit.
data Version { patch: Patch, arrival: Int = 0 }

var settled = Version { patch: @patch }

// It forgets nothing, since an arrow key on a slider can make a thousand steps in half a minute.
var history = History<Version>.new(max_steps: Size.largest())

var last_chosen = Terminus.start

pub live flower = @patch.flower
pub live shaping = @patch.shaping
pub live travels = @patch.travel.is_on

// The end that the controls work on, and its orbit.
pub live chosen: Terminus = if @travels { @last_chosen } else { :start }
pub live orbit = @patch.orbit_at(@chosen)

pub live can_undo = @patch != @settled.patch or @history.can_undo()
pub live can_redo = @patch == @settled.patch and @history.can_redo()

// This doesn't wait for a step to be settled, since the page may be closed first.
task save {
  restart on @patch

  if @patch != @own.value {
    @latest.set(@patch)
    @changes_saved += 1
  }

  @own.set(@patch)
}

// Whether a new tab would start with this one's patch.
pub fn is_latest() -> Bool { @patch == @latest.value }

pub fn adjust_flower<R: Owned>(adjust: pure fn(edit Flower) -> R) -> R {
  adjust(edit @patch.flower)
}

pub fn adjust_orbit(orbit: Orbit) {
  terminus = @chosen
  @patch.set_orbit(terminus, orbit)
}

pub fn adjust_time(time: Time) { @patch.travel.time = time }
pub fn adjust_shaping(shaping: Shaping) { @patch.shaping = shaping }

pub fn settle() {
  if @patch == @settled.patch { return }
  @history.record(@settled)
  @settled.patch = @patch
}

// Takes back the adjustments that haven't been settled.
pub fn revert() { @patch = @settled.patch }

// Puts another flower in this one's place, with its orbit and sound, as a step of its own.
pub fn replace_flower(patch: Patch) {
  settle()
  if patch == @patch { return }
  @patch = patch
  settle()
  @settled.arrival += 1
}

pub fn change_flower(make_change: pure fn(edit Flower)) {
  settle()
  make_change(edit @patch.flower)
  settle()
}

pub fn change_orbit(orbit: Orbit) {
  settle()
  adjust_orbit(orbit)
  settle()
}

pub fn switch_travel(is_on: Bool) {
  settle()
  @patch.travel = @patch.travel.switched(is_on, @patch.orbit)
  settle()
}

pub fn switch_return(returns: Bool) {
  settle()
  @patch.travel.returns = returns
  settle()
}

pub fn choose(terminus: Terminus) { @last_chosen = terminus }

pub type Direction = back | forward

// Undoes or redoes a step. Returns whether that put another flower on the slice.
pub fn step(direction: Direction) -> Bool {
  settle()
  left = @settled.arrival
  match direction {
    :back => @history.undo(edit @settled)
    :forward => @history.redo(edit @settled)
  }

  revert()
  @settled.arrival != left
}
