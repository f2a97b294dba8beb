import ./orbit { Orbit }
import ./wave { Wave }

test "a wildflower always sounds, and repeats as often as it says" (seed: Int) {
  flower = wildflower(seed)
  expect Wave.traced(flower, Orbit { radius: petal_distance }).cycles_per_lap() == flower.repeats
}
