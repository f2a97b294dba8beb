// The row of flowers to start from, followed by those that the player has kept.
import icons { Icon }
import ../rules/gallery
import ../rules/patch { Patch }
import ../state/keepsakes
import ../state/studio
import ./glass { Glass }

pub view Shelf() {
  <div id="shelf" class="shelf" role="group" aria-label="Flowers">
    for exhibit in gallery.exhibits { <Piece name={exhibit.name} patch={exhibit.patch}/> }
    for kept in keepsakes.all { <Piece name="No. {kept.number}" patch={kept.patch}/> }
  </div>
  if keepsakes.all.first_where(kept => kept.patch == studio.patch) is some(kept) {
    <Place label="Discard" icon={icons.trash_2} on.click={keepsakes.discard(kept)}/>
  } else {
    <Place label="Keep" icon={icons.plus} on.click={keep()}/>
  }
}

fn keep() {
  keepsakes.keep(studio.patch)
  Window.scroll("shelf", 1_000_000, 0)
}

view Place(label: Str, icon: icons.Drawing, ...button) {
  <button class="plain piece" ...>
    <span class="disc vacant"><Icon name={icon}/></span>{label}
  </button>
}

view Piece(name: Str, patch: Patch) {
  <button class="plain piece" aria-pressed={patch == studio.patch} on.click={studio.change(patch)}>
    <span class="disc"><Glass flower={patch.flower} aria-hidden="true"/></span>
    {name}
  </button>
}
