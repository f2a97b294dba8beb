// The sample rate, and the harmonics that it leaves room for. The synthesizer plays just those,
// and the page names no others.
import ./note { Note, pitch }
import ./spectrum { Harmonic }

// In samples a second. These are the limits of Web Audio.
pub type SampleRate = F64 where 3_000.0 <= it <= 768_000.0

// How many whole octaves there are from a note up to half the sample rate.
pub fn octaves_above(note: Note, rate: SampleRate) -> Int {
  (0.5 * rate / pitch(note)).log2().floor().to_int_clamped()
}

// Those of a tone's harmonics that a note has room for.
pub fn played_by(note: Note, all: [Harmonic], rate: SampleRate) -> [Harmonic] {
  octaves = octaves_above(note, rate)
  all[..if octaves < 0 { 0 } else { min(1 << octaves, all.size) }]
}
