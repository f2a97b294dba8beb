import ./rod { Rod }

test "half ruby and half cobalt is a square wave" {
  found = harmonics(Wave.of([:ruby, :cobalt]), 0)
  for i, expected in [4.0 / pi, 0.0, 4.0 / (3.0 * pi), 0.0] {
    expect found[i].sine.is_near(expected, 1e-9) and found[i].cosine.abs() < 1e-9
  }
}

test "melting fades the overtones and keeps the pitch" {
  melted = harmonics(Wave.of([:ruby, :cobalt]), 100)
  expect melted[0].strength().is_near(4.0 / pi, 1e-9)
  expect melted[2].strength().is_near(4.0 / (3.0 * pi) / 5.0, 1e-9)
}

// Measures an overtone from every reading of the lap, and knows nothing of cycles or symmetry.
fn measured_strength(colors: [Color], number: Int) -> F64 {
  var cosine = 0.0, sine = 0.0
  for i, color in colors {
    angle = tau * F64(number * i) / F64(colors.size)
    cosine += F64(color.height) / 3.0 * angle.cos()
    sine += F64(color.height) / 3.0 * angle.sin()
  }

  2.0 * cosine.hypot(sine) / F64(colors.size)
}

test "each bar, allowed or not, matches what's really in the lap" {
  flower = Flower(each(3, 6, 7), :aqua, [
    Rod { color: :ruby, casing: :pearl, radius: 120, distance: 500 },
    Rod { color: :amber, radius: 60, stretch: 300, distance: 430, angle: 2500 },
  ])
  wave = Wave.traced(flower, Orbit { x: each(0, 70), radius: 480, squeeze: each(0, 40), tilt: 20 })
  for bar in bars(wave, harmonics(wave, 0)) {
    expect bar.strength.is_near(measured_strength(wave.colors, bar.number), 0.0002)
  }
}

fn with_strengths(strengths: [F64]) -> List<Harmonic> { strengths.map(sine => Harmonic { sine }) }

test "an overtone has to be over ten times the key's pitch, and the lower wins a tie" {
  expect drowning_overtone(with_strengths([0.03, 0.3])) is none
  expect drowning_overtone(with_strengths([0.03, 0.301, 0.2])) == 2
  expect drowning_overtone(with_strengths([0.0, 0.1, 0.3, 0.1 + 0.2])) == 3
  expect drowning_overtone(with_strengths([1e-18, 1e-16])) is none
  expect drowning_overtone([]) is none
}
