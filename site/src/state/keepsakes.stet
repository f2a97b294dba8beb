// The flowers that the player has put on the shelf, which this browser remembers. Undo goes with
// the tab, so a flower of theirs is put there before another takes its place.
import json { Json }
import storage
import widgets/toasts
import ../rules/flower { Flower }
import ../rules/gallery
import ../rules/link
import ../rules/orbit { Orbit }
import ../rules/patch { Patch }
import ../rules/travel { Travel }
import ../rules/wildflower { petal_distance, wildflower }
import ./studio { Direction }

pub data Keepsake is Json { key number: Int, patch: Patch }

live saved = storage.slot("shelf", List<Keepsake>())

// The seed of each flower that Surprise has made, since Undo or another tab can bring any back.
data Surprises is Json { seeds: List<Int> = [] }

live surprises = storage.slot("surprises", Surprises {}, shows_notice: false)

// The flower that's on the slice, as it was when it was discarded from the shelf.
var discarded: Patch? = load_discarded()

pub live all = @saved.value
pub live needs_room = @saved.has_failed

fn is_on_shelf(patch: Patch) -> Bool {
  gallery.exhibits.any(exhibit => exhibit.patch == patch) or @all.any(kept => kept.patch == patch)
}

pub fn keep(patch: Patch) {
  if is_discarded(patch) { set_discarded(none) }
  with_all_room(() => {
    @saved.change(it => {
      if it.any(kept => kept.patch == patch) { return }
      it.push(Keepsake { number: (it.last()?.number else 0) + 1, patch })
    })
  })
}

pub fn show_newest() { Window.scroll("shelf", 1_000_000, 0) }

pub action discard(keepsake: Keepsake) {
  overlap if running

  @saved.change(it => it.retain(kept => kept != keepsake))
  if link.is_same(keepsake.patch, studio.patch) { set_discarded(studio.patch) }
  if await toasts.show_with_button("No. {keepsake.number} is off the shelf.", "Put it back") {
    keep(keepsake.patch)
  }
}

pub fn try_patch(patch: Patch) {
  replace_own(patch, shelves_own: not has_kept_glass() and has_wanted_glass())
}

pub fn try_surprise() {
  seed = Random.below(1_000_000_000)
  @surprises.change(it => it.seeds.push(seed))
  flower = wildflower(seed)
  orbit = Orbit { radius: petal_distance }
  try_patch(Patch { ..studio.patch, flower, orbit, travel: Travel {} })
}

// Someone who follows a link hasn't asked to give up even their orbit or their sound.
pub fn try_link(shared: Patch) {
  own = studio.patch
  needs_no_keeping = link.is_same(own, shared) or is_on_shelf(own) or is_discarded(own)
  replace_own(shared, shelves_own: not needs_no_keeping)
}

fn has_kept_glass() -> Bool {
  @all.any(kept => kept.patch.flower.has_same_glass(studio.flower))
}

// Whether the player made the glass that's on the slice, and hasn't given it up.
fn has_wanted_glass() -> Bool {
  is_handmade(studio.flower) and (has_kept_glass() or not has_discarded_glass())
}

fn is_handmade(flower: Flower) -> Bool {
  not flower.layers.is_empty()
    and not gallery.exhibits.any(exhibit => exhibit.patch.flower.has_same_glass(flower))
    and @surprises.value.seeds.last_where(seed => wildflower(seed).has_same_glass(flower)) is none
}

fn replace_own(patch: Patch, shelves_own: Bool) {
  // A shelf that couldn't be saved still shows its flowers until a reload, so it's tried again.
  if shelves_own {
    keep(studio.patch)
  } else if @saved.has_failed {
    @saved.change(_ => {})
  }

  if @saved.has_failed and has_wanted_glass() {
    toasts.show(
      "This browser couldn't save the shelf, so your flower stays here. To make room, press the bin beside another flower on the shelf. Or Clear this one.",
      kind: :warning,
    )
    show_newest()
    return
  }

  if shelves_own and not @saved.has_failed {
    toasts.show("The flower that was here is now on the shelf.")
  }

  studio.replace_flower(patch)
  note_arrival()
}

// Undo and Redo come this way, since they can swap flowers too.
pub fn step(direction: Direction) {
  if studio.step(direction) { note_arrival() }
}

// A discard lasts until another flower takes its place.
fn note_arrival() {
  if @discarded is not none and not is_discarded(studio.patch) { set_discarded(none) }
}

fn is_discarded(patch: Patch) -> Bool {
  @discarded is some(discarded) and link.is_same(discarded, patch)
}

fn has_discarded_glass() -> Bool {
  @discarded is some(discarded) and discarded.flower.has_same_glass(studio.flower)
}

fn set_discarded(patch: Patch?) {
  @discarded = patch
  save_discarded(for_new_tabs: studio.is_latest())
}

// A discard is saved beside the patch: for this tab, and for new ones if they'd start with that
// patch. It isn't a slot, which would take room in a full browser even when nothing is discarded.
fn save_discarded(for_new_tabs: Bool) {
  code = @discarded.map(link.code_of)
  _ = Storage.set(:session, "discarded", code)
  if for_new_tabs { _ = Storage.set(:local, "discarded", code) }
}

// Just opening a tab leaves what's saved for new ones alone, since that may be another tab's.
task save_discarded_with_patch {
  restart on studio.changes_saved

  save_discarded(for_new_tabs: studio.changes_saved > 0)
}

fn load_discarded() -> Patch? {
  link.patch_of(try Storage.get(if studio.is_new_tab { :local } else { :session }, "discarded"))
}

// In a full browser, the room that a discard made is for the shelf first.
fn with_all_room(save: fn()) {
  code = Storage.get(:local, "discarded")
  _ = Storage.set(:local, "discarded", none)
  save()
  _ = Storage.set(:local, "discarded", code)
}
