// The row of flowers to start from.
import ../rules/gallery
import ../rules/patch { Patch }
import ../state/studio
import ./glass { Glass }

pub view Shelf() {
  <div class="shelf" role="group" aria-label="Flowers">
    for exhibit in gallery.exhibits { <Piece name={exhibit.name} patch={exhibit.patch}/> }
  </div>
}

view Piece(name: Str, patch: Patch) {
  <button class="plain piece" aria-pressed={patch == studio.patch} on.click={studio.change(patch)}>
    <span class="disc"><Glass flower={patch.flower} aria-hidden="true"/></span>
    {name}
  </button>
}
