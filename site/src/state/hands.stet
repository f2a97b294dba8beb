// What the pointer, fingers and arrow keys do on the slice.
import extra/gestures
import ../rules/geometry { Point, nearest, rim }
import ../rules/orbit { Orbit }
import ../rules/steering { Drag, Gesture, Pinch, grip_at, rod_moved_to, rod_nudged, snapped }
import ./absence
import ./bench
import ./player
import ./studio

// How far a press may miss a handle, in pixels.
const mouse_reach = 12.0
const finger_reach = 22.0

// A press on the orbit is a `landing` until it begins to drag, or a second finger joins it. A rod's
// `place` is where the hand would have the copy that it picked up.
type Carried = landing(Landing) | orbit(Gesture) | rod(id: Int, place: Point)

// `finger` is where it is now, and `before` is the orbit as it was before the finger landed.
data Landing { drag: Drag, finger: PointerEvent, before: Orbit }

var pointers = gestures.Pointers.new()
var carried: Carried? = none

pub live is_dragging = @carried is not none

fn units_per_pixel(event: PointerEvent) -> F64 { F64(2 * rim) / event.width }

fn point_of(event: PointerEvent) -> Point {
  Point { x: event.x - event.width / 2.0, y: event.y - event.height / 2.0 } * units_per_pixel(event)
}

pub fn press(event: PointerEvent) {
  if event.button != 0 { return }
  @pointers.press(event)
  if @pointers.count() > 1 { return add_finger(event) }
  studio.settle()
  match bench.tool {
    :orbit => pick_up_orbit(event)
    :add_rods => add_rod(point_of(event))
    :edit_rods => pick_up_rod(point_of(event))
  }
}

// A second finger makes it a pinch, whatever the first was holding.
fn add_finger(event: PointerEvent) {
  if @carried is some(:landing(first)) {
    studio.adjust_orbit(first.before)

    // It lands again where it is now, or its wobble would count as part of the pinch.
    @pointers = gestures.Pointers.new()
    @pointers.press(first.finger)
    @pointers.press(event)
  }

  if holds_orbit() { @carried = :orbit(:pinch(Pinch(studio.orbit))) }
}

fn holds_orbit() -> Bool { @carried is some(:landing(_) | :orbit(_)) }

// A press that's away from the orbit brings it there.
fn pick_up_orbit(finger: PointerEvent) {
  (before, point) = (studio.orbit, point_of(finger))
  reach = if finger.touch { finger_reach } else { mouse_reach }
  grip = grip_at(before, point, reach * units_per_pixel(finger))
  if grip is none { studio.adjust_orbit(before.moved_to(snapped(point))) }
  @carried = :landing(Landing { drag: Drag(studio.orbit, grip else :body), finger, before })
  player.audition()
}

fn add_rod(point: Point) {
  aim_next_rod(point)
  if bench.add_next_rod() is some(id) { @carried = :rod(id, point) }
}

fn pick_up_rod(point: Point) {
  repeats = studio.flower.repeats
  spot = point.spot(repeats)
  front = studio.flower.layer_at(spot)
  bench.select(front?.id)
  if front is some(layer) {
    @carried = :rod(layer.id, layer.rod.copy_nearest(spot).point(repeats))
  }
}

fn aim_next_rod(point: Point) {
  bench.prepare(rod_moved_to(bench.next_rod, point, studio.flower.repeats, studio.flower.rods()))
}

pub fn move(event: PointerEvent) {
  carry(event)

  // This comes second, or it would snap to where the rod in hand was a moment ago.
  if bench.tool == :add_rods { aim_next_rod(point_of(event)) }
}

fn carry(event: PointerEvent) {
  motion = @pointers.move(event) else return note_wobble(event)
  shift = Point { x: motion.dx, y: motion.dy } * units_per_pixel(event)
  match @carried else return {
    :landing(landing) => carry_orbit(:drag(landing.drag), shift, motion.scale)
    :orbit(gesture) => carry_orbit(gesture, shift, motion.scale)
    :rod(id, place) => carry_rod(id, place + shift)
  }
}

// A move that's too small to begin a drag.
fn note_wobble(event: PointerEvent) {
  if edit @carried is some(:landing(landing)) and landing.finger.id == event.id {
    landing.finger = event
  }
}

fn carry_orbit(take gesture: Gesture, shift: Point, scale: F64) {
  studio.adjust_orbit(gesture.follow(studio.orbit, shift, scale))
  @carried = :orbit(gesture)
}

fn carry_rod(id: Int, place: Point) {
  rod = studio.flower.rod(id) else return
  others = studio.flower.layers.filter(layer => layer.id != id).map(layer => layer.rod)
  bench.adjust_rod(id, rod_moved_to(rod, place, studio.flower.repeats, others))
  @carried = :rod(id, place)
}

pub fn lift(event: PointerEvent) {
  @pointers.lift(event)
  if @pointers.count() == 0 { let_go() }
}

// Puts back whatever was being dragged.
pub fn cancel() {
  studio.revert()
  let_go()
}

fn let_go() {
  @pointers = gestures.Pointers.new()
  @carried = none
  studio.settle()
  player.release(:audition)
}

task let_go_on_leaving {
  run while @is_dragging

  await absence.wait_for_leaving()
  let_go()
}

// A drag doesn't pass from one end to the other.
task watch_ends {
  restart on studio.travels, studio.chosen

  if holds_orbit() { let_go() }
}

// Neither the wheel nor a run of arrow keys says when it's done, so a pause ends the step.
action settle_soon() {
  restart if running

  await sleep(500ms)
  if not @is_dragging { studio.settle() }
}

pub fn turn_wheel(event: PointerEvent) {
  event.prevent_default()
  settle_soon()
  growth = F64(studio.orbit.radius) * (gestures.wheel(event, always_zooms: true).scale - 1.0)

  // Rounding away from zero lets a trackpad's small turns move a small orbit.
  step = nearest(growth.abs().ceil().copysign(growth))
  studio.adjust_orbit(studio.orbit.resized(studio.orbit.radius + step))
}

pub fn press_key(event: KeyEvent) {
  if event.ctrl or event.meta or event.alt { return }
  match (bench.tool, event.key) {
    (:add_rods, "Enter") if not event.repeat => {
      _ = bench.add_next_rod()
      studio.settle()
    }
    (:edit_rods, "Delete" | "Backspace") => bench.remove_selected()
    else => nudge(event)
  }
}

fn nudge(event: KeyEvent) {
  direction = direction_of(event.key) else return
  event.prevent_default()
  settle_soon()
  shift = direction * (if event.shift { 50.0 } else { 10.0 })
  match bench.tool {
    :orbit => studio.adjust_orbit(studio.orbit.moved_to(studio.orbit.center() + shift))
    :add_rods => bench.prepare(rod_nudged(bench.next_rod, shift))
    :edit_rods => if bench.selected_layer is some(layer) {
      bench.adjust_rod(layer.id, rod_nudged(layer.rod, shift))
    }
  }
}

table direction_of(key: Str) -> Point? {
  "ArrowLeft"  => Point { x: -1.0 }
  "ArrowRight" => Point { x: 1.0 }
  "ArrowUp"    => Point { y: -1.0 }
  "ArrowDown"  => Point { y: 1.0 }
  else         => none
}
