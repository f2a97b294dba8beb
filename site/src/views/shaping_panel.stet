// The sliders that shape a note after it has left the glass.
import ../rules/patch { Shaping }
import ../state/studio
import ./slider { Slider }

pub view ShapingPanel() {
  live now = studio.shaping

  <section class="panel" aria-label="Voice">
    <header><h2>"Voice"</h2><p>"Melt rounds the wave's corners"</p></header>
    <div class="sliders">
      <Slider
        label="Melt"
        position={@now.melt}
        reading="{@now.melt}%"
        on.slide={studio.adjust_shaping(Shaping { ..@now, melt: value })}
      />
      <Slider
        label="Body"
        position={@now.body}
        reading="{@now.body}%"
        on.slide={studio.adjust_shaping(Shaping { ..@now, body: value })}
      />
      <Slider
        label="Room"
        position={@now.room}
        reading="{@now.room}%"
        on.slide={studio.adjust_shaping(Shaping { ..@now, room: value })}
      />
      <Slider
        label="Attack"
        position={@now.attack}
        reading={time_reading(@now.envelope().attack)}
        on.slide={studio.adjust_shaping(Shaping { ..@now, attack: value })}
      />
      <Slider
        label="Release"
        position={@now.release}
        reading={time_reading(@now.envelope().release)}
        on.slide={studio.adjust_shaping(Shaping { ..@now, release: value })}
      />
    </div>
  </section>
}

fn time_reading(seconds: F64) -> Text {
  if seconds < 1.0 { "{(seconds * 1000.0).to_fixed(0)} ms" } else { "{seconds.to_fixed(1)} s" }
}
