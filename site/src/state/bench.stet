// The glassworker's side of the page: which tool is in hand, and the rod that's added next.
import widgets/toasts
import ../rules/color { Color }
import ../rules/flower { Flower, most_rods }
import ../rules/geometry { Repeats, wedge }
import ../rules/rod { Rod }
import ./studio

pub table Tool | label: Str {
  orbit        | "Orbit"
  add_rods     | "Add rods"
}

pub var tool = Tool.orbit
pub var next_rod = Rod { color: :amber, radius: 80, distance: 500, angle: wedge / 2 }

pub fn choose_tool(tool: Tool) { @tool = tool }
pub fn prepare(rod: Rod) { @next_rod = rod }

// Returns the new rod's id. The change isn't settled, since the rod may go on to be dragged.
pub fn add_next_rod() -> Int? {
  rod = @next_rod
  id = studio.adjust_flower((edit it) => it.add(rod))
  if id is none {
    toasts.show("The bundle is full, at {most_rods} rods. Remove one to make room.")
  }

  id
}

pub fn adjust_rod(id: Int, rod: Rod) { studio.adjust_flower((edit it) => it.set_rod(id, rod)) }

pub fn adjust_repeats(repeats: Repeats) { studio.adjust_flower((edit it) => it.repeats = repeats) }

pub fn change_ground(ground: Color) {
  studio.adjust_flower((edit it) => it.ground = ground)
  studio.settle()
}

pub fn clear() {
  studio.change_flower(Flower(studio.flower.repeats, studio.flower.ground))
  @tool = :add_rods
}
