// The row of flowers to start from, followed by those that the player has kept.
import icons { Icon }
import ../rules/gallery
import ../rules/patch { Patch }
import ../state/keepsakes { Keepsake }
import ../state/studio
import ./glass { Glass }

pub view Shelf() {
  <div id="shelf" class="shelf" role="group" aria-label="Flowers" tabindex="-1">
    for exhibit in gallery.exhibits { <Piece name={exhibit.name} patch={exhibit.patch}/> }
    for kept in keepsakes.all {
      <Piece name="No. {kept.number}" patch={kept.patch}/>
      if keepsakes.needs_room and kept.patch != studio.patch { <Bin kept={kept}/> }
    }
  </div>
  <KeepButton/>
}

view KeepButton() {
  live kept = keepsakes.all.first_where(keepsake => keepsake.patch == studio.patch)

  fn toggle() {
    if @kept is some(kept) { return keepsakes.discard(kept) }
    keepsakes.keep(studio.patch)
    keepsakes.show_newest()
  }

  // The second click of a double click would discard what the first had kept.
  <button class="plain piece" on.click={if event.click_count < 2 { toggle() }}>
    <span class="disc vacant">
      <Icon name={if @kept is none { icons.plus } else { icons.trash_2 }}/>
    </span>
    if @kept is none { "Keep" } else { "Discard" }
  </button>
}

// While the shelf can't be saved, a kept flower may not open, so it's discarded where it is.
view Bin(kept: Keepsake) {
  // The second click of a double click would discard the flower that had moved up.
  <button
    class="ghost icon bin"
    aria-label="Discard No. {kept.number}"
    data-tip="Discard No. {kept.number}"
    on.click={if event.click_count < 2 { keepsakes.discard(kept) }}
  >
    <Icon name={icons.trash_2}/>
  </button>
}

view Piece(name: Str, patch: Patch) {
  <button
    class="plain piece"
    aria-pressed={patch == studio.patch}
    on.click={keepsakes.try_patch(patch)}
  >
    <span class="disc"><Glass flower={patch.flower} aria-hidden="true"/></span>
    {name}
  </button>
}
