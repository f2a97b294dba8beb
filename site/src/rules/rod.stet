// One rod of glass, seen end on. A flower keeps it once, and shows a copy in each wedge.
import json { Json }
import ./color { Color }
import ./geometry { Distance, Point, Repeats, Spot, radians, wedge }

pub const thinnest = 15
pub const thickest = 900
pub const longest_stretch = 400

pub type Radius = Int where thinnest <= it <= thickest
pub type Stretch = Int where 100 <= it <= longest_stretch
pub type Angle = Int where 0 <= it < wedge

// The share of a cased rod's width that is its core.
pub const core_share = 0.62

// A spot that's this near an outline is on it. It's far more than the floats' rounding can add up
// to, and far less than can be seen or heard.
const hairline = 1e-9

pub data Rod is Json {
  color: Color,
  casing: Color? = none,  // A second color, wrapped round the first.
  radius: Radius,
  stretch: Stretch = 100,  // Its length as a percentage of its width, which makes it a petal.
  distance: Distance = 0,
  angle: Angle = 0,  // Where it is within a wedge, so it stays in step when the repeats change.
}

pub fn Rod.is_centered(self) -> Bool { @distance == 0 }

// Whether they're the same but for where they are.
pub fn Rod.matches(self, other: Rod) -> Bool {
  @color == other.color
    and @casing == other.casing
    and @radius == other.radius
    and @stretch == other.stretch
}

// The angle of each copy.
pub fn Rod.copies(self, repeats: Repeats) -> List<Int> {
  claim result.size == if @distance == 0 { 1 } else { repeats }
  claim every i in 0..result.size { result[i] == @angle + i * wedge }

  // No copy hides behind another, as one would if it were a whole turn further on.
  claim every i in 0..result.size {
    0 <= result[i] < repeats * wedge and every j in 0..i { result[j] != result[i] }
  }

  List.filled_by(if @is_centered() { 1 } else { repeats }, i => @angle + i * wedge)
}

// The middle of the copy that's nearest to a spot.
pub fn Rod.copy_nearest(self, spot: Spot) -> Spot {
  wedges = (spot.angle - @angle + wedge / 2).floor_div(wedge)
  Spot { distance: F64(@distance), angle: @angle + wedges * wedge }
}

// From a petal's middle to its tip. It never stretches past the flower's middle, so a centered rod
// is round, and looks the same from every wedge.
pub fn Rod.half_length(self) -> Int {
  claim result >= @radius
  claim if @distance == 0 { result == @radius }

  max(@radius, min(@radius * @stretch / 100, @distance))
}

// A petal is where two circles of this radius overlap. For a round rod they're the same circle.
pub fn Rod.arc_radius(self) -> F64 {
  claim F64(@radius) - 0.001 <= result <= 100_000.0

  F64(@half_length() * @half_length() + @radius * @radius) / F64(2 * @radius)
}

// The rod's color at a spot, or none if no copy of it is there.
pub fn Rod.color_at(self, spot: Spot, repeats: Repeats) -> Color? {
  claim result is none or result == @color or result == @casing

  // The middle of every copy has the rod's own color, and nothing shows beyond its tips.
  spec is_on_spoke = (spot.angle - @angle) % wedge == 0 and spot.fraction == 0.0
  claim if spot.distance == F64(@distance) and is_on_spoke { result == @color }

  claim if (spot.distance - F64(@distance)).abs() > F64(@half_length()) { result is none }

  apart = (F64(spot.angle.floor_mod(wedge) - @angle) + spot.fraction).abs()
  @color_beside(spot.distance, min(apart, F64(wedge) - apart), repeats)
}

// The same, for a spot that is `steps` to one side of the nearest copy.
fn Rod.color_beside(self, distance: F64, steps: F64, repeats: Repeats) -> Color? {
  claim if distance == F64(@distance) and steps == 0.0 { result == @color }

  if (distance - F64(@distance)).abs() > F64(@half_length()) { return none }

  // Ignoring the angle keeps rounding from fraying the edge of a centered rod. A spot on the
  // rod's own spoke needs no sine either, which a proof couldn't follow.
  place = if @is_centered() or steps == 0.0 {
    Point { y: -distance }
  } else {
    Point.toward(radians(steps, repeats), distance)
  }

  offset = place - Point { y: -F64(@distance) }
  in_core = offset / core_share
  prove if distance == F64(@distance) and steps == 0.0 { offset.x == 0.0 and offset.y == 0.0 }
  prove if distance == F64(@distance) and steps == 0.0 { in_core.x == 0.0 and in_core.y == 0.0 }
  if not @covers(offset) { return none }
  if @covers(in_core) { @color } else { @casing else @color }
}

// Whether an upright copy covers a point that's this far from its middle. Its outline is outside
// it.
fn Rod.covers(self, offset: Point) -> Bool {
  claim if offset.x == 0.0 and offset.y == 0.0 { result }

  arc = @arc_radius()
  Point { x: offset.x.abs() + arc - F64(@radius), y: offset.y }.length() < arc - hairline
}
