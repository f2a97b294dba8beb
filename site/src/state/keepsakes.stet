// The flowers that the player has put on the shelf, which this browser remembers. Undo goes with
// the tab, so a flower of theirs is put there before another takes its place.
//
// Flowers are compared in three ways, each looser than the last:
// - `==` asks whether it's the very patch that's on the shelf. The shelf's marks go by this, so
//   Keep has to as well, or it might not turn into Discard.
// - `link.is_same` ignores the rods' ids. It's for a patch that may have been through a link's
//   code, which renumbers them: one that was shared, or a discarded one after a reload.
// - `has_same_glass` ignores the orbit and the sound too. It's for trying another flower, which
//   gives those up.
import json { Json }
import storage
import widgets/toasts
import ../rules/flower { Flower }
import ../rules/gallery
import ../rules/link
import ../rules/orbit { Orbit }
import ../rules/patch { Patch }
import ../rules/travel { Travel }
import ../rules/wildflower { petal_distance, wildflower }
import ./studio { Direction }

pub data Keepsake is Json { key number: Int, patch: Patch }

live saved = storage.slot("shelf", List<Keepsake>())

// The seed of each flower that Surprise has made, since Undo or another tab can bring any back.
data Surprises is Json { seeds: List<Int> = [] }

live surprises = storage.slot("surprises", Surprises {}, shows_notice: false)

// The flower that's on the slice, as it was when it was discarded from the shelf.
var discarded: Patch? = load_discarded()

pub live all = @saved.value
pub live needs_room = @saved.has_failed

pub fn keep(patch: Patch) {
  if is_discarded(patch) { set_discarded(none) }
  with_all_room(() => {
    @saved.change(it => {
      if it.any(kept => kept.patch == patch) { return }
      it.push(Keepsake { number: (it.last()?.number else 0) + 1, patch })
    })
  })
}

pub fn show_newest() { Window.scroll("shelf", 1_000_000, 0) }

// Whether some glass needs keeping. Only `unkept` is shelved when the player tries another flower.
type Standing = kept | discarded | ready_made | unkept

// The first that fits is the answer.
fn standing_of(glass: Flower) -> Standing {
  if @all.any(kept => kept.patch.flower.has_same_glass(glass)) { return :kept }
  if @discarded is some(gone) and gone.flower.has_same_glass(glass) { return :discarded }
  if is_ready_made(glass) { :ready_made } else { :unkept }
}

// It has no rods, or is from the gallery or Surprise.
fn is_ready_made(glass: Flower) -> Bool {
  glass.layers.is_empty()
    or gallery.exhibits.any(exhibit => exhibit.patch.flower.has_same_glass(glass))
    or @surprises.value.seeds.last_where(seed => wildflower(seed).has_same_glass(glass)) is not none
}

pub fn try_patch(patch: Patch) {
  replace_own(patch, shelves_own: standing_of(studio.flower) == :unkept)
}

pub fn try_surprise() {
  seed = Random.below(1_000_000_000)
  @surprises.change(it => it.seeds.push(seed))
  flower = wildflower(seed)
  orbit = Orbit { radius: petal_distance }
  try_patch(Patch { ..studio.patch, flower, orbit, travel: Travel {} })
}

// Someone who follows a link hasn't asked to give up even their orbit or their sound.
pub fn try_link(shared: Patch) {
  own = studio.patch
  needs_no_keeping = link.is_same(own, shared)
    or gallery.exhibits.any(exhibit => exhibit.patch == own)
    or @all.any(kept => kept.patch == own)
    or is_discarded(own)

  replace_own(shared, shelves_own: not needs_no_keeping)
}

fn replace_own(patch: Patch, shelves_own: Bool) {
  // A shelf that couldn't be saved still shows its flowers until a reload, so it's tried again.
  if shelves_own {
    keep(studio.patch)
  } else if @saved.has_failed {
    @saved.change(_ => {})
  }

  // Even kept glass could be lost from such a shelf, so any that the player made and wants stays.
  glass = studio.flower
  if @saved.has_failed and standing_of(glass) != :discarded and not is_ready_made(glass) {
    toasts.show(
      "This browser couldn't save the shelf, so your flower stays here. To make room, press the bin beside another flower on the shelf. Or Clear this one.",
      kind: :warning,
    )
    show_newest()
    return
  }

  if shelves_own and not @saved.has_failed {
    toasts.show("The flower that was here is now on the shelf.")
  }

  studio.replace_flower(patch)
  note_arrival()
}

// Undo and Redo come this way, since they can swap flowers too.
pub fn step(direction: Direction) {
  if studio.step(direction) { note_arrival() }
}

pub action discard(keepsake: Keepsake) {
  overlap if running

  @saved.change(it => it.retain(kept => kept != keepsake))
  if link.is_same(keepsake.patch, studio.patch) { set_discarded(studio.patch) }
  if await toasts.show_with_button("No. {keepsake.number} is off the shelf.", "Put it back") {
    keep(keepsake.patch)
  }
}

// A discard lasts until another flower takes its place.
fn note_arrival() {
  if @discarded is not none and not is_discarded(studio.patch) { set_discarded(none) }
}

fn is_discarded(patch: Patch) -> Bool {
  @discarded is some(discarded) and link.is_same(discarded, patch)
}

fn set_discarded(patch: Patch?) {
  @discarded = patch
  save_discarded(for_new_tabs: studio.is_latest())
}

// A discard is saved beside the patch: for this tab, and for new ones if they'd start with that
// patch. It isn't a slot, which would take room in a full browser even when nothing is discarded.
fn save_discarded(for_new_tabs: Bool) {
  code = @discarded.map(link.code_of)
  _ = Storage.set(:session, "discarded", code)
  if for_new_tabs { _ = Storage.set(:local, "discarded", code) }
}

// Just opening a tab leaves what's saved for new ones alone, since that may be another tab's.
task save_discarded_with_patch {
  restart on studio.changes_saved

  save_discarded(for_new_tabs: studio.changes_saved > 0)
}

fn load_discarded() -> Patch? {
  link.patch_of(try Storage.get(if studio.is_new_tab { :local } else { :session }, "discarded"))
}

// In a full browser, the room that a discard made is for the shelf first.
fn with_all_room(save: fn()) {
  code = Storage.get(:local, "discarded")
  _ = Storage.set(:local, "discarded", none)
  save()
  _ = Storage.set(:local, "discarded", code)
}
