// The flowers that the player has put on the shelf, which this browser remembers.
import json { Json }
import storage
import widgets/toasts
import ../rules/gallery
import ../rules/patch { Patch }

pub data Keepsake is Json { key number: Int, patch: Patch }

live saved = storage.slot("shelf", List<Keepsake>())

pub live all = @saved.value

pub fn is_on_shelf(patch: Patch) -> Bool {
  gallery.exhibits.any(exhibit => exhibit.patch == patch) or @all.any(kept => kept.patch == patch)
}

pub fn keep(patch: Patch) {
  @saved.change(it => {
    if it.any(kept => kept.patch == patch) { return }
    it.push(Keepsake { number: (it.last()?.number else 0) + 1, patch })
  })
}

pub action discard(keepsake: Keepsake) {
  overlap if running

  @saved.change(it => it.retain(kept => kept != keepsake))
  if await toasts.show_with_button("No. {keepsake.number} is off the shelf.", "Put it back") {
    keep(keepsake.patch)
  }
}
