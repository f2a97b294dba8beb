// The large slice in the middle of the page.
import ../rules/geometry { rim }
import ../state/studio
import ./glass { Glass }
import ./orbit_track { Track }

pub view Stage() {
  <div class="stage">
    <div class="slice">
      <Glass flower={studio.flower} aria-hidden="true"/>
      <svg class="surface" viewBox="{-rim} {-rim} {2 * rim} {2 * rim}">
        <Track orbit={studio.orbit}/>
      </svg>
    </div>
  </div>
}
