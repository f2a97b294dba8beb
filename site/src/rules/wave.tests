import ./geometry { Repeats, wedge }
import ./orbit { Tilt }
import ./rod { Rod }

const dot = Rod { color: :ruby, radius: 90, distance: 500 }
const ring = Orbit { radius: 500 }

test "a centered circle is slowed once for each repeat" {
  repeats = each(2..=12)
  wave = Wave.traced(Flower(repeats, :ink, [dot]), ring)
  expect wave.cycles_per_lap() == repeats
  expect wave.laps_per_second(440.0) == 440.0 / F64(repeats)
}

test "a squeezed orbit repeats twice on an even flower, and not at all on an odd one" {
  (repeats, expected) = each((6, 2), (8, 2), (5, 1), (7, 1))
  wave = Wave.traced(Flower(repeats, :ink, [dot]), Orbit { ..ring, squeeze: 30, tilt: 5 })
  expect wave.cycles_per_lap() == expected
}

test "a squeezed orbit that meets only a round heart repeats twice, even on an odd flower" {
  flower = Flower(5, :ink, [dot, Rod { color: :amber, radius: 200 }])
  expect Wave.traced(flower, Orbit { radius: 300, squeeze: 50, tilt: 17 }).cycles_per_lap() == 2
}

test "matching rods halfway between the others double the repeats" {
  twin = Rod { ..dot, angle: wedge / 2 }
  expect Wave.traced(Flower(6, :ink, [dot, twin]), ring).cycles_per_lap() == 12
  expect Wave.traced(Flower(6, :ink, [dot, Rod { ..twin, color: :jade }]), ring).cycles_per_lap()
    == 6
}

test "an orbit that's a little off center runs at full speed" {
  expect Wave.traced(Flower(6, :ink, [dot]), Orbit { ..ring, x: 20 }).laps_per_second(440.0)
    == 440.0
}

test "an orbit within one color is silent" {
  flower = Flower(6, :ink, [dot, Rod { ..dot, distance: 600 }])
  expect Wave.traced(flower, Orbit { radius: 300 }).is_silent()
  expect Wave.traced(flower, Orbit { y: -500, radius: 80 }).is_silent()
  expect not Wave.traced(flower, Orbit { y: -500, radius: 100 }).is_silent()

  // This one passes from a rod to another of the same color.
  expect Wave.traced(flower, Orbit { y: -550, radius: 120, squeeze: 80 }).is_silent()
}

test "the bands cover the lap in order" {
  expect Wave.of([:ruby, :ruby, :ink, :ruby]).bands() == [
    Band { color: :ruby, from: 0.0, to: 0.5 },
    Band { color: :ink, from: 0.5, to: 0.75 },
    Band { color: :ruby, from: 0.75, to: 1.0 },
  ]
}

test "a centered orbit keeps all the symmetry that it shares with the flower" (
  rods: [Rod; 3],
  repeats: Repeats,
  orbit: Orbit,
) {
  flower = Flower(repeats, :ink, rods)
  circle = Wave.traced(flower, Orbit { ..orbit, x: 0, y: 0, squeeze: 0 })
  expect circle.is_silent() or circle.cycles_per_lap() % repeats == 0
  ellipse = Wave.traced(flower, Orbit { ..orbit, x: 0, y: 0 })
  expect ellipse.is_silent() or ellipse.cycles_per_lap() % repeats.gcd(2) == 0
}

type Width = Int where 33 <= it <= 200
type Quarter = Int where 0 <= it <= 3

// An orbit's center is whole numbers, so only a rod on an axis can have exactly the same one.
test "an orbit on a rod's outline or its core's, or only just to one side, is all one color" (
  radius: Width,
  repeats: Repeats,
  quarter: Quarter,
  tilt: Tilt,
) {
  set_time_limit(2m)
  (distance, angle) = (790, quarter * repeats * wedge / 4 % wedge)
  (x, y) = [(0, -distance), (distance, 0), (0, distance), (-distance, 0)][quarter]
  rod = Rod { color: :ruby, casing: :pearl, radius, distance, angle }
  flower = Flower(repeats, :ink, [rod, Rod { ..rod, distance: 0 }])
  core = radius * 62
  for (size, color) in [
    (radius, Color.ink),
    (radius - 1, Color.pearl),
    (core.ceil_div(100), Color.pearl),
    (core.ceil_div(100) - 1, Color.ruby),
  ] {
    for orbit in [Orbit { x, y, radius: size, tilt }, Orbit { radius: size, tilt }] {
      expect Wave.traced(flower, orbit).bands().map(band => band.color) == [color]
    }
  }
}
