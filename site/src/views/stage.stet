// The large slice in the middle of the page.
import ../rules/geometry { rim }
import ../state/hands
import ../state/motion
import ../state/studio
import ../state/voice
import ./glass { Glass }
import ./orbit_track { Comet, Handles, Track }

pub view Stage() {
  <div class="stage">
    <div class="slice">
      <Glass flower={studio.flower} aria-hidden="true"/>
      <svg
        class="surface"
        viewBox="{-rim} {-rim} {2 * rim} {2 * rim}"
        class.dragging={hands.is_dragging}
        role="application"
        aria-label="The slice"
        tabindex="0"
        on.pointerdown={hands.press(event)}
        on.pointermove={hands.move(event)}
        on.pointerup={hands.lift(event)}
        on.pointercancel={hands.cancel()}
        on.wheel={hands.turn_wheel(event)}
        on.keydown={hands.press_key(event)}
      >
        <Handles orbit={studio.orbit}/>
        <Track orbit={voice.orbit}/>
        for note, share in motion.points key note { <Comet orbit={voice.orbit} share={share}/> }
      </svg>
    </div>
  </div>
}
