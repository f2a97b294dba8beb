import ../state/studio

// A slider for part of the patch, which it settles when it's let go.
pub view Slider(
  label: Str,
  position: Int,
  reading: Str,
  least: Int = 0,
  most: Int = 100,
  is_disabled: Bool = false,
  on.slide: Int,
) {
  <label class="slider">
    <span>{label}</span>
    <span class="reading" aria-hidden="true">{reading}</span>
    <input
      type="range"
      aria-label={label}
      aria-valuetext={reading}
      min={least}
      max={most}
      value={position}
      disabled={is_disabled}
      on.input={on.slide(value)}
      on.change={studio.settle()}
    />
  </label>
}

// A radius, as a share of the slice's.
pub fn size_reading(radius: Int) -> Text { "{(F64(radius) / 10.0).to_fixed(1)}%" }
