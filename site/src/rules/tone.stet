// A cycle of the wave, ready to play. A harmonic that's too high for the speaker would fold back
// as a wrong note, so there's a table for each octave, and higher notes use fewer harmonics.
import math { tau }
import ./color { Color }
import ./spectrum { Harmonic, Percent }
import ./wave { Wave, repeats_after }

const table_size = 2048
const sines: List<F64> = List.filled_by(table_size, i => (tau * F64(i) / F64(table_size)).sin())

// The first table has one harmonic, and each has twice as many as the one before.
pub data Tone { tables: List<List<F64>> }

pub fn Tone.silence() -> Tone { Tone { tables: [] } }

pub fn Tone.is_silent(self) -> Bool { @tables.is_empty() }

pub fn Tone.of(harmonics: [Harmonic]) -> Tone {
  claim result.is_silent() == harmonics.is_empty()

  var tables = List<List<F64>>(), sum = List.filled(table_size, 0.0)
  for i, harmonic in harmonics {
    number = i + 1
    add_harmonic(edit sum, harmonic, number)
    if number == (1 << tables.size) { tables.push(sum) }
  }

  Tone { tables }
}

fn add_harmonic(edit sum: [F64], harmonic: Harmonic, number: Int) {
  for i in 0..table_size {
    at = i * number
    sum[i] += harmonic.sine * sines[at % table_size]
      + harmonic.cosine * sines[(at + table_size / 4) % table_size]
  }
}

// The wave's height at `phase`, which is a share of the cycle. It has the harmonics that are up to
// `octaves` above the note.
pub fn Tone.height_at(self, phase: F64, octaves: Int) -> F64 {
  claim if @is_silent() { result == 0.0 }

  if @is_silent() or octaves < 0 { return 0.0 }
  heights = @tables[min(octaves, @tables.size - 1)]
  position = phase * F64(table_size)
  before = position.floor().to_int_clamped(0, table_size - 1)
  blend(heights[before], heights[(before + 1) % table_size], position - F64(before))
}

pub fn blend(from: F64, to: F64, share: F64) -> F64 { from + (to - from) * share }

// However high or low its color is, a lap that's all one color leaves the loudspeaker at rest.
pub proof fn one_color_is_silent(
  wave: Wave,
  color: Color,
  melt: Percent,
  phase: F64,
  octaves: Int,
) {
  require every crossed in wave.colors { crossed == color }
  claim if Tone.of(spectrum.harmonics(wave, melt)) returns tone {
    tone.height_at(phase, octaves) == 0.0
  }

  // Its shortest cycle is a single reading, so it has no harmonics.
  prove repeats_after(wave.colors, 1)
}
