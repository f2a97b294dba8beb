// The column beside the slice, with the tool in hand and the flower's own settings.
import icons { Icon }
import widgets/tabs
import ../rules/geometry { most_repeats }
import ../state/bench { Tool }
import ../state/keepsakes
import ../state/studio
import ./orbit_panel { OrbitPanel }
import ./rod_panels { AddPanel, EditPanel }
import ./slider { Slider }
import ./swatches { Swatches }

pub view Tools() {
  <div class="tools">
    <section class="panel" aria-label="Tools">
      <tabs.Tabs
        id="tool"
        aria-label="Tool"
        items={Tool.all}
        selected={bench.tool}
        on.select={bench.choose_tool(value)}
      >
        view label(tool) { {tool.label} }
      </tabs.Tabs>
      <tabs.Panel id="tool">
        match bench.tool {
          :orbit => <OrbitPanel/>
          :add_rods => <AddPanel/>
          :edit_rods => <EditPanel/>
        }
      </tabs.Panel>
    </section>
    <FlowerPanel/>
  </div>
}

view FlowerPanel() {
  live flower = studio.flower

  <section class="panel" aria-label="Flower">
    <Slider
      label="Repeats"
      position={@flower.repeats}
      reading="{@flower.repeats}"
      least={2}
      most={most_repeats}
      on.slide={bench.adjust_repeats(value)}
    />
    <Swatches
      label="Ground"
      chosen={@flower.ground}
      on.choose={if value is some(color) { bench.change_ground(color) }}
    />
    <div class="pair">
      <button disabled={@flower.layers.is_empty()} on.click={bench.clear()}>
        <Icon name={icons.eraser}/>"Clear"
      </button>
      <button on.click={keepsakes.try_surprise()}><Icon name={icons.dices}/>"Surprise"</button>
    </div>
  </section>
}
