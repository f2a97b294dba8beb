// A cycle of the wave, ready to play. A harmonic that's too high for the speaker would fold back
// as a wrong note, so there's a table for each octave, and higher notes use fewer harmonics.
import ./body { with_body }
import ./color { Color }
import ./fourier { heights_of, table_size }
import ./spectrum { Harmonic, Percent }
import ./wave { Wave, repeats_after }

// The first table has one harmonic, and each has twice as many as the one before. A table is none
// until it's been prepared from the harmonics' cosines and sines.
pub data Tone { cosines: List<F64>, sines: List<F64>, tables: List<List<F64>?> }

pub fn Tone.silence() -> Tone { Tone.unprepared([]) }

pub fn Tone.is_silent(self) -> Bool { @tables.is_empty() }

// Tables are large. A drag that sent those of all 17 stops would stall the audio thread.
pub fn Tone.unprepared(harmonics: [Harmonic]) -> Tone {
  claim result.is_silent() == harmonics.is_empty()

  var tables = List<List<F64>?>()
  while (1 << tables.size) <= harmonics.size { tables.push(none) }
  Tone { cosines: harmonics.map(it => it.cosine), sines: harmonics.map(it => it.sine), tables }
}

pub fn Tone.of(harmonics: [Harmonic]) -> Tone {
  claim result.is_silent() == harmonics.is_empty()

  var tone = Tone.unprepared(harmonics)
  for octaves in 0..tone.tables.size { tone.prepare(octaves) }
  tone
}

// Makes the table that `height_at` reads, unless it's there already.
pub fn Tone.prepare(edit self, octaves: Int) {
  claim @tables.size == old @tables.size

  if @is_silent() or octaves < 0 { return }
  at = min(octaves, @tables.size - 1)
  if @tables[at] is none {
    @tables[at] = heights_of(@cosines[..1 << at], @sines[..1 << at])
  }
}

// The wave's height at `phase`, which is a share of the cycle. It has the harmonics that are up to
// `octaves` above the note.
pub fn Tone.height_at(self, phase: F64, octaves: Int) -> F64 {
  claim if @is_silent() { result == 0.0 }

  if @is_silent() or octaves < 0 { return 0.0 }
  heights = @tables[min(octaves, @tables.size - 1)] else panic("a tone wasn't prepared")
  position = phase * F64(table_size)
  before = position.floor().to_int_clamped(0, table_size - 1)
  blend(heights[before], heights[(before + 1) % table_size], position - F64(before))
}

pub fn blend(from: F64, to: F64, share: F64) -> F64 { from + (to - from) * share }

// However high or low its color is, a lap that's all one color leaves the loudspeaker at rest.
pub proof fn one_color_is_silent(
  wave: Wave,
  color: Color,
  melt: Percent,
  body: Percent,
  phase: F64,
  octaves: Int,
) {
  require every crossed in wave.colors { crossed == color }
  claim if Tone.of(with_body(spectrum.harmonics(wave, melt), body)) returns tone {
    tone.height_at(phase, octaves) == 0.0
  }

  // Its shortest cycle is a single reading, so it has no harmonics.
  prove repeats_after(wave.colors, 1)
}
