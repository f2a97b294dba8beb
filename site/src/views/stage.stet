// The large slice in the middle of the page.
import ../rules/geometry { rim }
import ../state/bench
import ../state/hands
import ../state/motion
import ../state/player
import ../state/studio
import ../state/voice
import ./glass { Copies, Glass, Shapes }
import ./orbit_track { Comet, Handles, Track }

pub view Stage() {
  <div class="stage">
    <div class="slice" class.for-end={studio.chosen == :end}>
      <Glass flower={studio.flower} aria-hidden="true"/>
      <svg
        class="surface for-{bench.tool.name}"
        viewBox="{-rim} {-rim} {2 * rim} {2 * rim}"
        class.dragging={hands.is_dragging}
        role="application"
        aria-label="The slice"
        tabindex="0"
        on.pointerdown={hands.press(event)}
        on.pointermove={hands.move(event)}
        on.pointerup={hands.lift(event)}
        on.pointercancel={hands.cancel()}
        on.contextmenu={if hands.is_dragging { event.prevent_default() }}
        on.wheel={hands.turn_wheel(event)}
        on.keydown={hands.press_key(event)}
      >
        match bench.tool {
          :orbit => <Handles orbit={studio.orbit}/>
          :edit_rods => {
            <Spokes/>
            if bench.selected_layer is some(layer) {
              <g class="selection"><Shapes rod={layer.rod} repeats={studio.flower.repeats}/></g>
            }
          }
          :add_rods => {
            <Spokes/>
            <g class="preview"><Copies rod={bench.next_rod} repeats={studio.flower.repeats}/></g>
          }
        }
        if studio.travels {
          for stop in Set.of(player.notes.map(note => motion.stop_of(note))) key stop {
            <Track orbit={voice.orbit_at(stop)} ring={:passing}/>
          }
          <Track orbit={studio.patch.orbit_at(:start)}/>
          <Track orbit={studio.patch.orbit_at(:end)} ring={:destination}/>
        } else {
          <Track orbit={voice.orbit}/>
        }
        for note, share in motion.points key note {
          <Comet orbit={voice.orbit_at(motion.stop_of(note))} share={share}/>
        }
      </svg>
    </div>
  </div>
}

// The lines that a rod snaps to.
view Spokes() {
  live repeats = studio.flower.repeats

  for spoke in 0..@repeats {
    <line
      class="spoke"
      y1={-rim}
      y2={rim}
      transform="rotate({180.0 * F64(spoke) / F64(@repeats)})"
    />
  }
}
