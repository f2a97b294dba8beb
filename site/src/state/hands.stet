// What the pointer, fingers and arrow keys do on the slice.
import extra/gestures
import ../rules/geometry { Point, nearest, rim }
import ../rules/steering { Drag, grip_at, snapped }
import ./player
import ./studio

// How far a press may miss a handle, in pixels.
const mouse_reach = 12.0
const finger_reach = 22.0

var pointers = gestures.Pointers.new()
var drag: Drag? = none

pub live is_dragging = @drag is not none

fn units_per_pixel(event: PointerEvent) -> F64 { F64(2 * rim) / event.width }

fn point_of(event: PointerEvent) -> Point {
  Point { x: event.x - event.width / 2.0, y: event.y - event.height / 2.0 } * units_per_pixel(event)
}

pub fn press(event: PointerEvent) {
  if event.button != 0 { return }
  @pointers.press(event)
  if @pointers.count() > 1 {
    // A second finger makes it a pinch, whatever the first was holding.
    if @drag is not none { @drag = Drag(studio.orbit, :body) }
    return
  }

  studio.settle()
  reach = if event.touch { finger_reach } else { mouse_reach }
  pick_up_orbit(point_of(event), reach * units_per_pixel(event))
}

// A press that's away from the orbit brings it there.
fn pick_up_orbit(point: Point, reach: F64) {
  grip = grip_at(studio.orbit, point, reach)
  if grip is none { studio.adjust_orbit(studio.orbit.moved_to(snapped(point))) }
  @drag = Drag(studio.orbit, grip else :body)
  player.audition()
}

pub fn move(event: PointerEvent) {
  motion = @pointers.move(event) else return
  shift = Point { x: motion.dx, y: motion.dy } * units_per_pixel(event)
  orbit = studio.orbit
  if edit @drag is some(drag) { studio.adjust_orbit(drag.follow(orbit, shift, motion.scale)) }
}

pub fn lift(event: PointerEvent) {
  @pointers.lift(event)
  if @pointers.count() == 0 { let_go() }
}

// Puts back whatever was being dragged.
pub fn cancel() {
  @pointers = gestures.Pointers.new()
  studio.revert()
  let_go()
}

fn let_go() {
  @drag = none
  studio.settle()
  player.release(:audition)
}

// Neither the wheel nor a run of arrow keys says when it's done, so a pause ends the step.
action settle_soon() {
  restart if running

  await sleep(500ms)
  if not @is_dragging { studio.settle() }
}

pub fn turn_wheel(event: PointerEvent) {
  event.prevent_default()
  settle_soon()
  growth = F64(studio.orbit.radius) * (gestures.wheel(event, always_zooms: true).scale - 1.0)

  // Rounding away from zero lets a trackpad's small turns move a small orbit.
  studio.adjust_orbit(
    studio.orbit.resized(studio.orbit.radius + nearest(growth.abs().ceil().copysign(growth)))
  )
}

pub fn press_key(event: KeyEvent) {
  if event.ctrl or event.meta or event.alt { return }
  direction = direction_of(event.key) else return
  event.prevent_default()
  settle_soon()
  shift = direction * (if event.shift { 50.0 } else { 10.0 })
  studio.adjust_orbit(studio.orbit.moved_to(studio.orbit.center() + shift))
}

table direction_of(key: Str) -> Point? {
  "ArrowLeft"  => Point { x: -1.0 }
  "ArrowRight" => Point { x: 1.0 }
  "ArrowUp"    => Point { y: -1.0 }
  "ArrowDown"  => Point { y: 1.0 }
  else         => none
}
