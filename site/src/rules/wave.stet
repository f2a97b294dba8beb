// The colors that an orbit crosses in one lap, which are the sound's wave.
import ./color { Color }
import ./flower { Flower }
import ./orbit { Orbit, readings_per_wedge }

// Whether the colors are their first `length`, over and over, with none left at the end.
pub spec fn repeats_after(colors: [Color], length: Int) -> Bool {
  length >= 1
    and colors.size % length == 0
    and every i in length..colors.size { colors[i] == colors[i - length] }
}

// A cycle is the shortest stretch that the lap repeats. A key plays cycles at its pitch, so if a
// shorter one were missed, the key would sound too high.
pub type Wave { pub readonly colors: List<Color>, pub readonly cycle_length: Size }
  claim 1 <= @cycle_length <= @colors.size
  claim repeats_after(@colors, @cycle_length)
  claim every shorter in 1..@cycle_length { not repeats_after(@colors, shorter) }

pub fn Wave.of(take colors: List<Color>) -> Wave {
  require not colors.is_empty()
  claim result.colors == colors
  claim result.is_silent() == every i in 1..colors.size { colors[i] == colors[i - 1] }

  for length in 1..colors.size {
    if is_cycle(colors, length) { return Wave { colors, cycle_length: length } }
  }

  Wave { cycle_length: colors.size, colors }
}

fn is_cycle(colors: [Color], length: Size) -> Bool {
  require length >= 1
  claim result == repeats_after(colors, length)

  if colors.size % length != 0 { return false }
  for i in length..colors.size {
    if colors[i] != colors[i - length] { return false }
  }

  true
}

pub fn Wave.traced(flower: Flower, orbit: Orbit) -> Wave {
  spec readings = flower.repeats * readings_per_wedge
  claim result.colors.size == readings
  claim every i in 0..readings { result.colors[i] == color_under(flower, orbit, i) }

  // An orbit is silent exactly when it never passes from one color to another.
  claim result.is_silent() == every i in 1..readings { result.colors[i] == result.colors[i - 1] }

  // A centered circle repeats in every wedge, so its cycle is never longer than one.
  claim if orbit.is_centered() and orbit.is_round() {
    repeats_after(result.colors, readings_per_wedge) and result.cycle_length <= readings_per_wedge
  }

  claim if orbit.is_centered() and orbit.is_round() {
    result.is_silent() or result.cycles_per_lap() >= flower.repeats
  }

  colors = List.filled_by(flower.repeats * readings_per_wedge, i => color_under(flower, orbit, i))
  if orbit.is_centered() and orbit.is_round() {
    // Readings that are a wedge apart fold onto the same spot, so they have the same color.
    prove repeats_after(colors, readings_per_wedge)
  }

  Wave.of(colors)
}

fn color_under(flower: Flower, orbit: Orbit, reading: Size) -> Color {
  flower.color_at(orbit.spot_at(reading, flower.repeats))
}

pub fn Wave.is_silent(self) -> Bool { @cycle_length == 1 }

pub fn Wave.cycle(self) -> [Color] { @colors[..@cycle_length] }

// How many times the sound repeats within one lap.
pub fn Wave.cycles_per_lap(self) -> Int {
  claim result >= 1
  claim @is_silent() or result * @cycle_length == @colors.size

  if @is_silent() { 1 } else { @colors.size / @cycle_length }
}

// The point slows by as many times as the lap repeats, so that the key keeps its pitch.
pub fn Wave.laps_per_second(self, pitch: F64) -> F64 { pitch / F64(@cycles_per_lap()) }

// A stretch of one color. Its ends are shares of the lap.
pub data Band { color: Color, from: F64, to: F64 }

pub fn Wave.bands(self) -> List<Band> {
  readings = F64(@colors.size)
  var bands = List<Band>(), start = 0
  for i, color in @colors {
    if @colors.get(i + 1) == color { continue }
    bands.push(Band { color, from: F64(start) / readings, to: F64(i + 1) / readings })
    start = i + 1
  }

  bands
}
