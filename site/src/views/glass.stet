// Draws a flower as a slice of glass.
import ../rules/color { Color }
import ../rules/flower { Flower }
import ../rules/geometry { Repeats, radians, rim }
import ../rules/rod { Rod, core_share }

pub view Glass(flower: Flower, ...svg) {
  <svg viewBox="{-rim} {-rim} {2 * rim} {2 * rim}" class="glass" ...>
    <circle class="ground" r={rim} fill={flower.ground.paint}/>
    for layer in flower.layers {
      <g class="rod"><Copies rod={layer.rod} repeats={flower.repeats}/></g>
    }
    <circle r={rim} fill="url(#depth)"/>
    <circle r={rim} fill="url(#gleam)"/>
  </svg>
}

// Copies that touch are fused, so it draws every seam, then every casing, and then every core.
pub view Copies(rod: Rod, repeats: Repeats) {
  <g class="seam"><Shapes rod={rod} repeats={repeats}/></g>
  <g class="body" fill={(rod.casing else rod.color).paint}><Shapes rod={rod} repeats={repeats}/></g>
  if rod.casing is not none {
    <g class="core" fill={rod.color.paint}>
      <Shapes rod={rod} repeats={repeats} scale={core_share}/>
    </g>
  }
  <g fill="url(#sheen)"><Shapes rod={rod} repeats={repeats}/></g>
}

pub view Shapes(rod: Rod, repeats: Repeats, scale: F64 = 1.0) {
  live path = outline(rod, scale)

  for i, angle in rod.copies(repeats) key i {
    <path
      d={@path}
      transform="rotate({radians(F64(angle), repeats).to_degrees().round_to(4)}) translate(0 {-rod.distance})"
    />
  }
}

// One copy of a rod, as large as will fit.
pub view Sample(rod: Rod) {
  live tip = rod.half_length()

  <svg class="sample" viewBox="{-@tip} {-@tip} {2 * @tip} {2 * @tip}" aria-hidden="true">
    <path d={outline(rod, 1.0)} fill={(rod.casing else rod.color).paint}/>
    <path d={outline(rod, core_share)} fill={rod.color.paint}/>
  </svg>
}

// Two arcs, which meet at a petal's tips.
fn outline(rod: Rod, scale: F64) -> Text {
  tip = (F64(rod.half_length()) * scale).round_to(2)
  arc = (rod.arc_radius() * scale).round_to(2)
  "M 0 {-tip} A {arc} {arc} 0 0 1 0 {tip} A {arc} {arc} 0 0 1 0 {-tip} Z"
}

// The light on the glass. It's drawn once, and every slice on the page refers to it.
pub view Lighting() {
  <svg class="lighting" aria-hidden="true">
    <radialGradient id="sheen" cx="0.5" cy="0.4" r="0.62">
      <stop offset="0" stop-color="white" stop-opacity="0.26"/>
      <stop offset="0.5" stop-color="white" stop-opacity="0"/>
      <stop offset="0.6" stop-color="#140a32" stop-opacity="0"/>
      <stop offset="1" stop-color="#140a32" stop-opacity="0.24"/>
    </radialGradient>
    <radialGradient id="halo">
      <stop offset="0.2" stop-color="#ffe9b8" stop-opacity="0.9"/>
      <stop offset="1" stop-color="#ffc94d" stop-opacity="0"/>
    </radialGradient>
    <radialGradient id="depth">
      <stop offset="0.86" stop-color="#0a0620" stop-opacity="0"/>
      <stop offset="0.972" stop-color="#0a0620" stop-opacity="0.35"/>
      <stop offset="0.986" stop-color="white" stop-opacity="0.45"/>
      <stop offset="1" stop-color="white" stop-opacity="0.1"/>
    </radialGradient>
    <radialGradient id="gleam" cx="0.72" cy="0.82" r="0.92">
      <stop offset="0.7" stop-color="white" stop-opacity="0"/>
      <stop offset="0.71" stop-color="white" stop-opacity="0.04"/>
      <stop offset="1" stop-color="white" stop-opacity="0.24"/>
    </radialGradient>
  </svg>
}
