// Places on a slice. Angles round the flower are counted in whole steps, so that its symmetry is
// exact, and doesn't depend on how a sine was rounded.
import math { tau }

// The slice's radius. Every length is in thousandths of it.
pub const rim = 1000

// A flower is made of equal wedges, one for each repeat. Each is this many steps wide.
pub const wedge = 7200

pub const most_repeats = 12
pub type Repeats = Int where 2 <= it <= most_repeats

pub type Distance = Int where 0 <= it <= rim

// The middle of the slice is (0, 0), and y points down, as on the screen.
pub data Point { x: F64 = 0.0, y: F64 = 0.0 }
pub Point is vector

// A bearing is in radians, clockwise from the top.
pub fn Point.toward(bearing: F64, distance: F64) -> Point {
  Point { x: distance * bearing.sin(), y: -distance * bearing.cos() }
}

pub fn Point.length(self) -> F64 { (@x * @x + @y * @y).sqrt() }
pub fn Point.bearing(self) -> F64 { @x.atan2(-@y) }

// A place as the flower sees it. The angle is in steps, clockwise from the top. The fraction
// is how far past that step it is, up to half a step either way.
pub data Spot { distance: F64, angle: Int, fraction: F64 = 0.0 }

pub fn radians(steps: F64, repeats: Repeats) -> F64 { tau * steps / F64(wedge * repeats) }

pub fn nearest(x: F64) -> Int { x.round().to_int_clamped() }

pub fn Point.spot(self, repeats: Repeats) -> Spot {
  steps = @bearing() / tau * F64(wedge * repeats)
  Spot { distance: @length(), angle: nearest(steps), fraction: steps - steps.round() }
}

pub fn Spot.point(self, repeats: Repeats) -> Point {
  Point.toward(radians(F64(@angle) + @fraction, repeats), @distance)
}

// The matching spot in the first wedge.
pub fn Spot.folded(self) -> Spot { Spot { ..self, angle: @angle.floor_mod(wedge) } }
