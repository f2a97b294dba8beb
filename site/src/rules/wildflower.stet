// Makes up a flower. It has leaves, petals, a heart and a border of beads, so that chance gives
// something a glassworker might have made.
import random { Rng }
import ./color { Color }
import ./flower { Flower }
import ./geometry { Repeats, wedge }
import ./rod { Angle, Rod }

// A centered circle of this radius always runs through the petals' cores and their casings.
pub const petal_distance = 450

pub fn wildflower(seed: Int) -> Flower {
  var dice = random.new(seed), colors: List<Color> = Color.all
  dice.shuffle(edit colors)
  repeats: Repeats = dice.between(3, 10)
  beads = Rod { color: colors[4], casing: colors[5], radius: dice.between(35, 60), distance: 890 }
  Flower(repeats, colors[0], [
    Rod { color: colors[1], radius: dice.between(700, 880) },
    Rod {
      ..petal(edit dice, repeats, colors[2], colors[3]),
      distance: dice.between(560, 680),
      angle: wedge / 2,
    },
    petal(edit dice, repeats, colors[4], colors[5]),
    beads,
    Rod { color: colors[6], casing: colors[0], radius: dice.between(120, 250) },
    Rod {
      color: colors[2],
      radius: dice.between(20, 36),
      distance: dice.between(200, 300),
      angle: wedge / 2,
    },
  ])
}

// The more petals there are, the slimmer they have to be.
fn petal(edit dice: Rng, repeats: Repeats, color: Color, casing: Color) -> Rod {
  radius = dice.between(1100, 1700) / (repeats + 3)
  stretch = (100 * dice.between(180, 390) / radius).clamp(100, 400)
  Rod { color, casing, radius, stretch, distance: petal_distance }
}
