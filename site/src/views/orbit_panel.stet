// The orbit's sliders.
import icons { Icon }
import ../rules/orbit { Orbit, largest_radius, smallest_radius, tightest_squeeze }
import ../rules/patch { Shaping }
import ../rules/travel { Terminus }
import ../state/studio
import ./slider { Slider, size_reading }

pub view OrbitPanel() {
  live now = studio.orbit

  <p>
    "{hint(studio.travels, studio.chosen)} Its round handle sizes it, and its diamond squeezes it."
  </p>
  <Slider
    label="Size"
    position={@now.radius}
    reading={size_reading(@now.radius)}
    least={smallest_radius}
    most={largest_radius}
    on.slide={studio.adjust_orbit(@now.resized(value))}
  />
  <Slider
    label="Squeeze"
    position={@now.squeeze}
    reading="{@now.squeeze}%"
    most={tightest_squeeze}
    on.slide={studio.adjust_orbit(Orbit { ..@now, squeeze: value })}
  />
  <div class="pair">
    <Slider
      label="Tilt"
      position={@now.tilt}
      reading="{@now.tilt}°"
      most={359}
      on.slide={studio.adjust_orbit(Orbit { ..@now, tilt: value })}
    />
    <Slider
      label="Breathe"
      position={studio.shaping.breath}
      reading="{studio.shaping.breath}%"
      is_disabled={studio.travels}
      on.slide={studio.adjust_shaping(Shaping { ..studio.shaping, breath: value })}
    />
    <button
      disabled={@now.is_centered()}
      on.click={studio.change_orbit(Orbit { ..@now, x: 0, y: 0 })}
    >
      <Icon name={icons.crosshair}/>"Center"
    </button>
    <button disabled={@now.is_round()} on.click={studio.change_orbit(Orbit { ..@now, squeeze: 0 })}>
      <Icon name={icons.circle}/>"Round"
    </button>
  </div>
}

table hint(travels: Bool, chosen: Terminus) -> Str {
  false | _      => "Play a key, and drag the white ring across the glass."
  true  | :start => "You're setting Start, which is the white ring."
  true  | :end   => "You're setting End, which is the dashed pink ring."
}
