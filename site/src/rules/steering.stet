// What a drag does to the orbit, or to a rod.
import ./geometry { Point, Repeats, nearest, radians, rim, wedge }
import ./orbit { Orbit, largest_radius, smallest_radius, tightest_squeeze }
import ./rod { Rod }

// The handles stand off from the orbit, so that even the smallest can be held by its body.
pub const stalk_length = 60.0

// Symmetry needs the exact middle and an exact circle, which no hand could hit without help.
const center_snap = 35.0
const round_snap = 3
const spoke_snap = 14.0
const distance_snap = 15

pub fn snapped(point: Point) -> Point {
  if point.length() < center_snap { Point {} } else { point }
}

// The tip's handle sizes and tilts the orbit, and the side's squeezes it.
pub type Grip = body | tip | side

pub fn Grip.place(self, orbit: Orbit) -> Point {
  orbit.center() + match self {
    :body => Point {}
    :tip => Point.toward(F64(orbit.tilt).to_radians(), F64(orbit.radius) + stalk_length)
    :side => sideways(orbit) * (orbit.short_radius() + stalk_length)
  }
}

fn sideways(orbit: Orbit) -> Point { Point.toward(F64(orbit.tilt + 90).to_radians(), 1.0) }

// What a press takes hold of, if it may miss by `reach`. It's none well away from the orbit.
pub fn grip_at(orbit: Orbit, point: Point, reach: F64) -> Grip? {
  closest = try Grip.all.min_by(grip => nearest((grip.place(orbit) - point).length()))
  if (closest.place(orbit) - point).length() <= reach { return closest }
  if (orbit.center() - point).length() <= F64(orbit.radius) + reach { :body } else { none }
}

// `place` is where the hand would have its grip, before that's snapped or stopped.
pub type Drag { grip: Grip, place: Point }

pub fn Drag.new(orbit: Orbit, grip: Grip) -> Drag { Drag { grip, place: grip.place(orbit) } }

fn Drag.follow(edit self, orbit: Orbit, shift: Point) -> Orbit {
  @place += shift
  match @grip {
    :body => orbit.moved_to(snapped(@place))
    :tip => pointed_along(orbit, @place - orbit.center())
    :side => squeezed_to(orbit, @place - orbit.center())
  }
}

// `place` and `radius` are where two fingers would have the orbit, before it's snapped or stopped.
pub type Pinch { start: Orbit, place: Point, radius: F64 }

pub fn Pinch.new(start: Orbit) -> Pinch {
  Pinch { start, place: start.center(), radius: F64(start.radius) }
}

// Only `shift` moves the orbit, and only `scale` sizes it.
fn Pinch.follow(edit self, orbit: Orbit, shift: Point, scale: F64) -> Orbit {
  @place += shift
  @radius = (@radius * scale).clamp(F64(smallest_radius), F64(largest_radius))
  radius = min(nearest(@radius), @radius_limit())
  orbit.resized(radius).moved_to(@target())
}

// An orbit that began a hair off center doesn't snap, since the fingers haven't moved it there.
fn Pinch.target(self) -> Point {
  began_a_hair_off = snapped(@start.center()) != @start.center()
  if began_a_hair_off { @place } else { snapped(@place) }
}

// It stops growing before the rim would push it inward. But it keeps the room that it had at the
// start, so one that's carried to the rim stops there and doesn't shrink.
fn Pinch.radius_limit(self) -> Int {
  room_at_target = Orbit { radius: smallest_radius }.moved_to(@target()).room_to_grow()
  max(room_at_target, @start.room_to_grow())
}

// What one finger or two are doing to the orbit.
pub type Gesture = drag(Drag) | pinch(Pinch)

pub fn Gesture.follow(edit self, orbit: Orbit, shift: Point, scale: F64) -> Orbit {
  match edit self {
    :drag(drag) => drag.follow(orbit, shift)
    :pinch(pinch) => pinch.follow(orbit, shift, scale)
  }
}

// It grows only as far as the rim. If it were pushed inward, it would run away from the hand.
fn pointed_along(orbit: Orbit, arm: Point) -> Orbit {
  radius = min(nearest(arm.length() - stalk_length), orbit.room_to_grow())
  Orbit { ..orbit.resized(radius), tilt: nearest(arm.bearing().to_degrees()).floor_mod(360) }
}

fn squeezed_to(orbit: Orbit, arm: Point) -> Orbit {
  axis = sideways(orbit)
  width = arm.x * axis.x + arm.y * axis.y - stalk_length
  squeeze = nearest(100.0 - 100.0 * width / F64(orbit.radius))
  Orbit { ..orbit, squeeze: if squeeze <= round_snap { 0 } else { min(squeeze, tightest_squeeze) } }
}

// Moves a rod so that one of its copies is at `point`. It snaps to spokes half a wedge apart, and
// to the distance of a matching rod among the `others`.
pub fn rod_moved_to(rod: Rod, point: Point, repeats: Repeats, others: [Rod]) -> Rod {
  spot = snapped(point).spot(repeats)
  spoke = (spot.angle + wedge / 4).floor_div(wedge / 2) * (wedge / 2)
  is_near_spoke = radians(F64(spot.angle - spoke), repeats).abs() * spot.distance < spoke_snap
  angle = if is_near_spoke { spoke } else { spot.angle }
  moved = Rod { ..rod, distance: min(nearest(spot.distance), rim), angle: angle.floor_mod(wedge) }
  lined_up(moved, others)
}

// Matching rods that are a hair apart make a lap that only nearly repeats, which sounds too high.
fn lined_up(rod: Rod, others: [Rod]) -> Rod {
  spec near = others.filter(other => {
    rod.distance > 0
      and other.distance > 0
      and (other.distance - rod.distance).abs() <= 15
      and other == Rod { ..rod, distance: other.distance, angle: other.angle }
  })

  claim result == Rod { ..rod, distance: result.distance }
  claim if near.is_empty() {
    result.distance == rod.distance
  } else {
    any other in near { other.distance == result.distance }
  }

  // The nearest wins, and then the smaller.
  claim every other in near {
    ((result.distance - rod.distance).abs(), result.distance)
      <= ((other.distance - rod.distance).abs(), other.distance)
  }

  if rod.is_centered() { return rod }
  guides = others.filter(other => {
    not other.is_centered() and other.matches(rod) and gap(other, rod) <= distance_snap
  })

  guide = guides.min_by(other => (gap(other, rod), other.distance)) else return rod
  Rod { ..rod, distance: guide.distance }
}

fn gap(a: Rod, b: Rod) -> Int { (a.distance - b.distance).abs() }

// Up is away from the middle, and right is clockwise.
pub fn rod_nudged(rod: Rod, shift: Point) -> Rod {
  Rod {
    ..rod,
    distance: (rod.distance - nearest(shift.y)).clamp(0, rim),
    angle: (rod.angle + nearest(shift.x) * wedge / 600).floor_mod(wedge),
  }
}

test "each handle can be picked up, and so can the body of any orbit" (orbit: Orbit, grip: Grip) {
  expect grip_at(orbit, grip.place(orbit), 130.0) == grip
}

test "a handle never moves the orbit's center" (orbit: Orbit, x: i16, y: i16) {
  var drag = Drag(orbit, each(:tip, :side))
  dragged = drag.follow(orbit, Point { x: F64(x), y: F64(y) })
  expect (dragged.x, dragged.y) == (orbit.x, orbit.y)
}

test "a drag changes only what its grip is for, whatever else has happened to the orbit" (
  picked_up: Orbit,
  orbit: Orbit,
  grip: Grip,
  x: i16,
  y: i16,
) {
  var drag = Drag(picked_up, grip)
  dragged = drag.follow(orbit, Point { x: F64(x), y: F64(y) })
  expect dragged == match grip {
    :body => Orbit { ..orbit, x: dragged.x, y: dragged.y }
    :tip => Orbit { ..orbit, radius: dragged.radius, tilt: dragged.tilt }
    :side => Orbit { ..orbit, squeeze: dragged.squeeze }
  }
}

test "a pinch whose middle stays still never moves the orbit" (orbit: Orbit, percents: List<u8>) {
  var pinch = Pinch(orbit), pinched = orbit
  for percent in percents {
    pinched = pinch.follow(pinched, Point {}, F64(percent) / 100.0)
    expect pinched == Orbit { ..orbit, radius: pinched.radius }
  }
}

test "a rod takes the nearest matching distance within 1.5%, and then the smaller" {
  dot = Rod { color: :ruby, radius: 80 }
  others = [620, 600, 0, 990].map(distance => Rod { ..dot, distance })
  (aimed, landed) =
    each((584, 584), (585, 600), (610, 600), (611, 620), (635, 620), (636, 636), (1400, 990))
  expect rod_moved_to(dot, Point { y: -F64(aimed) }, 6, others).distance == landed
}

test "a rod in the middle stays there" {
  dot = Rod { color: :ruby, radius: 80, distance: 10 }
  expect rod_moved_to(dot, Point { y: -10.0 }, 6, [dot]).is_centered()
}
