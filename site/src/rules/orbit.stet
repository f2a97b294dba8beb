// The path that the point races round: a circle, or an ellipse once it's squeezed.
import json { Json }
import math { tau }
import ./geometry { Point, Repeats, Spot, nearest, rim, wedge }

pub const smallest_radius = 20
pub const largest_radius = 980
pub const tightest_squeeze = 95

pub type Coordinate = Int where -rim <= it <= rim
pub type Radius = Int where smallest_radius <= it <= largest_radius
pub type Squeeze = Int where 0 <= it <= tightest_squeeze
pub type Tilt = Int where 0 <= it < 360

// The glass under an orbit is read this many times for each of the flower's repeats. It has many
// divisors, so a pattern that repeats two or three times within a wedge is read evenly too.
pub const readings_per_wedge = 720
const steps_per_reading = wedge / readings_per_wedge

// An orbit never leaves the glass.
pub data Orbit is Json {
  x: Coordinate = 0,
  y: Coordinate = 0,
  radius: Radius,
  squeeze: Squeeze = 0,  // How much narrower than a circle it is, as a percentage.
  tilt: Tilt = 0,        // Where its long axis points, in degrees clockwise from the top.
} where x * x + y * y <= (rim - radius) * (rim - radius)

pub fn Orbit.center(self) -> Point { Point { x: F64(@x), y: F64(@y) } }
pub fn Orbit.is_centered(self) -> Bool { @x == 0 and @y == 0 }
pub fn Orbit.is_round(self) -> Bool { @squeeze == 0 }
pub fn Orbit.short_radius(self) -> F64 { F64(@radius * (100 - @squeeze)) / 100.0 }

// The largest radius that fits where the orbit is.
pub fn Orbit.room_to_grow(self) -> Int { inward(F64(rim) - @center().length()) }

// Moves the orbit as near to `target` as the rim allows.
pub fn Orbit.moved_to(self, target: Point) -> Orbit { @placed(target, @radius) }

// An orbit that grows against the rim is pushed inward.
pub fn Orbit.resized(self, radius: Int) -> Orbit {
  @placed(@center(), radius.clamp(smallest_radius, largest_radius))
}

// At a `depth` of 1 it has half its radius. It shrinks in place, so it keeps its symmetry.
pub fn Orbit.shrunk(self, depth: F64) -> Orbit {
  @resized(nearest(F64(@radius) * (1.0 - depth / 2.0)))
}

fn Orbit.placed(self, target: Point, radius: Radius) -> Orbit {
  room = F64(rim - radius)
  wanted = Point { x: target.x.round(), y: target.y.round() }
  center = if wanted.length() > room { wanted * room / wanted.length() } else { wanted }
  Orbit { ..self, x: inward(center.x), y: inward(center.y), radius }
}

fn inward(coordinate: F64) -> Coordinate { coordinate.trunc().to_int_clamped(-rim, rim) }

// Where the point is after this share of a lap. It goes clockwise from the long axis's tip.
pub fn Orbit.point_at(self, share: F64) -> Point {
  axis = F64(@tilt).to_radians()
  along = Point.toward(axis, F64(@radius) * (tau * share).cos())
  across = Point.toward(axis + tau / 4.0, @short_radius() * (tau * share).sin())
  @center() + along + across
}

// Where one of a lap's readings is taken. A centered orbit has a symmetry of its own, and this
// keeps it exact by turning in whole steps.
pub fn Orbit.spot_at(self, reading: Size, repeats: Repeats) -> Spot {
  if @is_centered() and @is_round() {
    return Spot {
      distance: F64(@radius),
      angle: @tilt * repeats * (wedge / 360) + reading * steps_per_reading,
    }
  }

  half_lap = repeats * (readings_per_wedge / 2)
  if @is_centered() and reading >= half_lap {
    opposite = @nearest_spot(reading - half_lap, repeats)
    return Spot { ..opposite, angle: opposite.angle + half_lap * steps_per_reading }
  }

  @nearest_spot(reading, repeats)
}

fn Orbit.nearest_spot(self, reading: Int, repeats: Repeats) -> Spot {
  @point_at(F64(reading) / F64(repeats * readings_per_wedge)).spot(repeats)
}
