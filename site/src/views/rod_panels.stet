// The controls for rods.
import ../rules/rod { Rod, longest_stretch, thickest, thinnest }
import ../state/bench
import ./slider { Slider, size_reading }
import ./swatches { Swatches }

pub view AddPanel() {
  <p>
    "Press the slice to put this rod there. It's copied round the flower, unless it's in the very middle."
  </p>
  <RodControls rod={bench.next_rod} on.adjust={bench.prepare(value)}/>
}

view RodControls(rod: Rod, on.adjust: Rod) {
  <Swatches
    label="Color"
    chosen={rod.color}
    on.choose={if value is some(color) { on.adjust(Rod { ..rod, color }) }}
  />
  <Swatches
    label="Casing"
    chosen={rod.casing}
    is_optional
    on.choose={on.adjust(Rod { ..rod, casing: value })}
  />
  <div class="pair">
    <Slider
      label="Width"
      position={rod.radius}
      reading={size_reading(rod.radius)}
      least={thinnest}
      most={thickest}
      on.slide={on.adjust(Rod { ..rod, radius: value })}
    />
    <Slider
      label="Petal"
      position={rod.stretch}
      reading={stretch_reading(rod)}
      least={100}
      most={longest_stretch}
      on.slide={on.adjust(Rod { ..rod, stretch: value })}
    />
  </div>
}

fn stretch_reading(rod: Rod) -> Text {
  if rod.stretch == 100 { "Round" } else { "{(F64(rod.stretch) / 100.0).to_fixed(1)} to 1" }
}
