// The colors that an orbit crosses in one lap, which are the sound's wave.
import ./color { Color }
import ./flower { Flower }
import ./orbit { Orbit, readings_per_wedge }

part proofs/wave

// Whether the colors are their first `length`, over and over, with none left at the end.
pub spec fn repeats_after(colors: [Color], length: Int) -> Bool {
  length >= 1
    and colors.size % length == 0
    and every i in length..colors.size { colors[i] == colors[i - length] }
}

// A cycle is the shortest stretch that the lap repeats. A key plays cycles at its pitch, so if a
// shorter one were missed, the key would sound too high.
pub type Wave { pub readonly colors: List<Color>, pub readonly cycle_length: Size }
  claim 1 <= @cycle_length <= @colors.size
  claim repeats_after(@colors, @cycle_length)
  claim every shorter in 1..@cycle_length { not repeats_after(@colors, shorter) }

pub fn Wave.of(take colors: List<Color>) -> Wave {
  require not colors.is_empty()
  claim result.colors == colors
  claim result.is_silent() == every i in 1..colors.size { colors[i] == colors[i - 1] }

  for length in 1..colors.size {
    if is_cycle(colors, length) { return Wave { colors, cycle_length: length } }
  }

  Wave { cycle_length: colors.size, colors }
}

fn is_cycle(colors: [Color], length: Size) -> Bool {
  require length >= 1
  claim result == repeats_after(colors, length)

  if colors.size % length != 0 { return false }
  for i in length..colors.size {
    if colors[i] != colors[i - length] { return false }
  }

  true
}

pub fn Wave.traced(flower: Flower, orbit: Orbit) -> Wave {
  spec readings = flower.repeats * readings_per_wedge
  claim result.colors.size == readings
  claim every i in 0..readings { result.colors[i] == color_under(flower, orbit, i) }

  // An orbit is silent exactly when it never passes from one color to another.
  claim result.is_silent() == every i in 1..readings { result.colors[i] == result.colors[i - 1] }

  // A centered circle repeats in every wedge, so its cycle is never longer than one.
  claim if orbit.is_centered() and orbit.is_round() {
    repeats_after(result.colors, readings_per_wedge) and result.cycle_length <= readings_per_wedge
  }

  // The bars then allow only multiples of the flower's repeats.
  claim if orbit.is_centered() and orbit.is_round() {
    result.is_silent() or result.cycles_per_lap() % flower.repeats == 0
  }

  // However it's squeezed and tilted, a centered orbit repeats on an even flower.
  claim if orbit.is_centered() and flower.repeats % 2 == 0 {
    result.is_silent() or result.cycles_per_lap() % 2 == 0
  }

  colors = List.filled_by(flower.repeats * readings_per_wedge, i => color_under(flower, orbit, i))
  if orbit.is_centered() and orbit.is_round() {
    // Readings that are a wedge apart fold onto the same spot, so they have the same color.
    prove repeats_after(colors, readings_per_wedge)
  }

  if orbit.is_centered() and flower.repeats % 2 == 0 {
    // Half a lap is a whole number of wedges.
    prove repeats_after(colors, readings / 2)
  }

  wave = Wave.of(colors)
  proof every_repeat_is_counted(wave, flower.repeats, readings_per_wedge)
  proof every_repeat_is_counted(wave, 2, readings / 2)
  wave
}

fn color_under(flower: Flower, orbit: Orbit, reading: Size) -> Color {
  flower.color_at(orbit.spot_at(reading, flower.repeats))
}

pub fn Wave.is_silent(self) -> Bool { @cycle_length == 1 }

pub fn Wave.cycle(self) -> [Color] {
  claim result.size == @cycle_length
  claim every i in 0..@colors.size { @colors[i] == result[i % result.size] }

  @colors[..@cycle_length]
}

// How many times the sound repeats within one lap.
pub fn Wave.cycles_per_lap(self) -> Int {
  claim result >= 1
  claim if @is_silent() { result == 1 }
  claim @is_silent() or result * @cycle_length == @colors.size

  if @is_silent() { 1 } else { @colors.size / @cycle_length }
}

// However a lap comes to be one stretch `times` over, it's slowed by a multiple of that.
pub proof fn every_repeat_is_counted(wave: Wave, times: Size, length: Size) {
  require times >= 1, times * length == wave.colors.size
  claim if repeats_after(wave.colors, length) {
    wave.is_silent() or wave.cycles_per_lap() % times == 0
  }

  if repeats_after(wave.colors, length) and not wave.is_silent() {
    repeat_is_turn(wave.colors, length)
    only_whole_cycles_match(wave, length)
    prove wave.cycles_per_lap() == times * (length / wave.cycle_length)
  }
}

// Whether a point that set off `shift` readings further round would cross the same colors.
pub spec fn matches_when_turned(colors: [Color], shift: Int) -> Bool {
  0 <= shift <= colors.size and every i in 0..colors.size {
    colors[i] == colors[if i >= shift { i - shift } else { i - shift + colors.size }]
  }
}

// A key never sounds too high: lap after lap, the colors repeat only after whole cycles.
pub proof fn only_whole_cycles_match(wave: Wave, shift: Size) {
  require matches_when_turned(wave.colors, shift)
  claim shift % wave.cycle_length == 0

  // The lap also repeats after their common divisor, which can't be shorter than a cycle.
  repeat_is_turn(wave.colors, wave.cycle_length)
  common_turn(wave.colors, wave.cycle_length, shift)
  common = common_divisor(wave.cycle_length, shift)
  divides_both(wave.cycle_length, shift)
  prove repeats_after(wave.colors, common)
}

// The point slows by as many times as the lap repeats, so that the key keeps its pitch.
pub fn Wave.laps_per_second(self, pitch: F64) -> F64 {
  claim if 0.0 <= pitch <= 20_000.0 { (result * F64(@cycles_per_lap()) - pitch).abs() <= 1e-9 }

  lap_rate(pitch, @cycles_per_lap())
}

// The same for a lap of which only the count of cycles is known, as at one of Travel's stops.
pub fn lap_rate(pitch: F64, cycles_per_lap: Int) -> F64 {
  claim if 0.0 <= pitch <= 20_000.0 and cycles_per_lap >= 1 {
    (result * F64(cycles_per_lap) - pitch).abs() <= 1e-9
  }

  pitch / F64(cycles_per_lap)
}

// A stretch of one color. Its ends are shares of the lap.
pub data Band { color: Color, from: F64, to: F64 }

pub fn Wave.bands(self) -> List<Band> {
  readings = F64(@colors.size)
  var bands = List<Band>(), start = 0
  for i, color in @colors {
    if @colors.get(i + 1) == color { continue }
    bands.push(Band { color, from: F64(start) / readings, to: F64(i + 1) / readings })
    start = i + 1
  }

  bands
}
