// The controls for rods.
import icons { Icon }
import extra/sortable { Sortable }
import ../rules/flower { Layer }
import ../rules/rod { Rod, longest_stretch, thickest, thinnest }
import ../state/bench
import ../state/studio
import ./glass { Sample }
import ./slider { Slider, size_reading }
import ./swatches { Swatches }

// The radius at each position of the Width slider. Thin rods get the finest steps.
const radii: List<Int> =
  List.filled_by(101, i => thinnest + i + (thickest - thinnest - 100) * i * i / 10_000)

pub view AddPanel() {
  <p>
    "Press the slice to put this rod there. It's copied round the flower, unless it's in the very middle."
  </p>
  <RodControls rod={bench.next_rod} on.adjust={bench.prepare(value)}/>
}

pub view EditPanel() {
  if studio.flower.layers.is_empty() {
    <p>"There are no rods to edit yet. Add some first."</p>
    return
  }

  <Sortable
    class="layers"
    items={studio.flower.layers}
    id={layer => layer.id}
    name={layer => description(layer)}
    label="Rods, from back to front"
    flow={:across}
    on.move={bench.restack(value.id, value.to.index)}
  >
    view row(layer) {
      <button
        class="plain layer"
        aria-label={description(layer)}
        aria-pressed={layer.id == bench.selected}
        on.click={bench.select(layer.id)}
      >
        <Sample rod={layer.rod}/>
      </button>
    }
  </Sortable>
  if bench.selected_layer is some(layer) {
    <RodControls rod={layer.rod} on.adjust={bench.adjust_rod(layer.id, value)}/>
    <button class="small" on.click={bench.remove_selected()}>
      <Icon name={icons.trash_2}/>
      if layer.rod.is_centered() {
        "Remove it"
      } else {
        "Remove all {studio.flower.repeats} copies"
      }
    </button>
  } else {
    <p>
      "Pick a rod, here or on the slice. Drag it on the slice to move it, or along this row to bring it in front of the others."
    </p>
  }
}

fn description(layer: Layer) -> Text {
  casing = layer.rod.casing.map(color => " cased in {color.name}") else ""
  "Rod {layer.id + 1}, {layer.rod.color.name}{casing}"
}

view RodControls(rod: Rod, on.adjust: Rod) {
  fn choose(chosen: Rod) {
    on.adjust(chosen)
    studio.settle()
  }

  <Swatches
    label="Color"
    chosen={rod.color}
    on.choose={if value is some(color) { choose(Rod { ..rod, color }) }}
  />
  <Swatches
    label="Casing"
    chosen={rod.casing}
    is_optional
    on.choose={choose(Rod { ..rod, casing: value })}
  />
  <div class="pair">
    <Slider
      label="Width"
      position={radii.partition_point(radius => radius < rod.radius)}
      reading={size_reading(rod.radius)}
      on.slide={on.adjust(Rod { ..rod, radius: radii[value] })}
    />
    <Slider
      label="Petal"
      position={rod.stretch}
      reading={stretch_reading(rod)}
      least={100}
      most={longest_stretch}
      on.slide={on.adjust(Rod { ..rod, stretch: value })}
    />
  </div>
}

fn stretch_reading(rod: Rod) -> Text {
  if rod.stretch == 100 { "Round" } else { "{(F64(rod.stretch) / 100.0).to_fixed(1)} to 1" }
}
