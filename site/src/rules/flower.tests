import math { tau }
import ./geometry { Point }
import ./rod { core_share }

fn color_under(flower: Flower, x: F64, y: F64) -> Color {
  flower.color_at(Point { x, y }.spot(flower.repeats))
}

test "a rod shows in every wedge, and the ground shows between" {
  flower = Flower(4, :ink, [Rod { color: :ruby, radius: 100, distance: 500 }])
  for (x, y) in [(0.0, -500.0), (500.0, 0.0), (0.0, 500.0), (-590.0, 0.0)] {
    expect color_under(flower, x, y) == :ruby
  }

  expect color_under(flower, 354.0, 354.0) == :ink
  expect color_under(flower, -610.0, 0.0) == :ink
}

test "a walk round the flower meets a rod once for each repeat" {
  repeats = each(2..=12)
  flower = Flower(repeats, :ink, [Rod { color: :ruby, radius: 50, distance: 700, angle: 1234 }])
  colors = List.filled_by(
    1001,
    i => flower.color_at(Point.toward(tau * F64(i) / 1000.0, 700.0).spot(repeats)),
  )
  var met = 0
  for i in 0..1000 {
    if colors[i] == :ink and colors[i + 1] == :ruby { met += 1 }
  }

  expect met == repeats
}

test "a later rod is in front, and a casing surrounds its core" {
  flower = Flower(6, :ink, [
    Rod { color: :jade, radius: 400 },
    Rod { color: :ruby, casing: :pearl, radius: 100 },
  ])
  expect [50.0, 80.0, 200.0, 500.0].map(x => color_under(flower, x, 0.0))
    == [:ruby, :pearl, :jade, :ink]
}

test "a petal is long toward the rim and narrow across" {
  flower = Flower(3, :ink, [Rod { color: :amber, radius: 100, stretch: 300, distance: 500 }])
  expect [-790.0, -810.0].map(y => color_under(flower, 0.0, y)) == [:amber, :ink]
  expect [90.0, 110.0].map(x => color_under(flower, x, -500.0)) == [:amber, :ink]
}

test "a full bundle takes no more rods" {
  rod = Rod { color: :ruby, radius: 50 }
  var flower = Flower(6, :ink, List.filled(39, rod))
  expect flower.add(rod) == 39
  expect flower.add(rod) is none
  expect flower.layers.size == 40
}

// Tries every copy in turn, as the picture draws them, with cores in front of casings.
fn color_by_copies(rod: Rod, repeats: Repeats, point: Point) -> Color? {
  for (scale, color) in [(core_share, rod.color), (1.0, rod.casing else rod.color)] {
    for angle in rod.copies(repeats) {
      bearing = tau * F64(angle) / F64(wedge * repeats)
      offset = (point - Point.toward(bearing, F64(rod.distance))) / scale
      aside = Point.toward(bearing + tau / 4.0, rod.arc_radius() - F64(rod.radius))
      if max((offset - aside).length(), (offset + aside).length()) < rod.arc_radius() {
        return color
      }
    }
  }

  none
}

test "the glass that's heard is exactly the copies that are drawn" (rod: Rod, repeats: Repeats) {
  for i in 0..300 {
    spot = Spot { distance: F64(i) * 3.3317 + 0.123, angle: i * 4271 }
    expect rod.color_at(spot, repeats) == color_by_copies(rod, repeats, spot.point(repeats))
  }
}

test "a flower is heard as it's painted, from back to front" (
  rods: [Rod; 5],
  repeats: Repeats,
  ground: Color,
) {
  flower = Flower(repeats, ground, rods)
  for i in 0..100 {
    spot = Spot { distance: F64(i) * 9.9317 + 0.123, angle: (i - 50) * 4271 }
    var painted = ground
    for rod in rods {
      painted = color_by_copies(rod, repeats, spot.point(repeats)) else painted
    }

    expect flower.color_at(spot) == painted
  }
}
