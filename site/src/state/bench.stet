// The glassworker's side of the page: the tool in hand, the next rod, and the one that's selected.
import widgets/toasts
import ../rules/color { Color }
import ../rules/flower { Flower, most_rods }
import ../rules/geometry { Repeats, wedge }
import ../rules/rod { Rod }
import ./studio

pub table Tool | label: Str {
  orbit        | "Orbit"
  add_rods     | "Add rods"
  edit_rods    | "Edit rods"
}

pub var tool = Tool.orbit
pub var next_rod = Rod { color: :amber, radius: 80, distance: 500, angle: wedge / 2 }
pub var selected: Int? = none

pub live selected_layer = studio.flower.layers.first_where(layer => layer.id == @selected)

pub fn select(id: Int?) { @selected = id }
pub fn choose_tool(tool: Tool) { @tool = tool }
pub fn prepare(rod: Rod) { @next_rod = rod }

// Returns the new rod's id. The change isn't settled, since the rod may go on to be dragged.
pub fn add_next_rod() -> Int? {
  rod = @next_rod
  id = studio.adjust_flower((edit it) => it.add(rod))
  if id is none {
    toasts.show("The bundle is full, at {most_rods} rods. Remove one to make room.")
  }

  @selected = id
  id
}

pub fn adjust_rod(id: Int, rod: Rod) { studio.adjust_flower((edit it) => it.set_rod(id, rod)) }

pub fn remove_selected() {
  id = @selected else return
  studio.change_flower((edit it) => it.remove(id))
}

pub fn restack(id: Int, to: Size) { studio.change_flower((edit it) => it.restack(id, to)) }

pub fn adjust_repeats(repeats: Repeats) { studio.adjust_flower((edit it) => it.repeats = repeats) }

pub fn change_ground(ground: Color) { studio.change_flower((edit it) => it.ground = ground) }

pub fn clear() {
  studio.change_flower((edit it) => it = Flower(it.repeats, it.ground))
  @tool = :add_rods
}
