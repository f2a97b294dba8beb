// Adds harmonics up into a table of heights, by a fast Fourier transform. It's quick enough for the
// audio thread to do as a note reaches a stop.
import math { tau }

const table_bits = 11
pub const table_size = 1 << table_bits

type Index = Int where 0 <= it < table_size

const unit_sines: List<F64> =
  List.filled_by(table_size, i => (tau * F64(i) / F64(table_size)).sin())

// The first of each list is for the wave that fits once into the cycle.
pub fn heights_of(cosines: [F64], sines: [F64]) -> List<F64> {
  var real = List.filled(table_size, 0.0), imaginary = List.filled(table_size, 0.0)
  for i, cosine in cosines {
    at = mirrored(i + 1)
    real[at] = cosine
    imaginary[at] = -sines[i]
  }

  // Each pass joins pairs of tables into ones that are twice as long.
  for pass in 0..table_bits {
    half: Index = 1 << pass
    for i in 0..table_size / 2 {
      within = i & (half - 1)
      (low, high) = (2 * i - within, 2 * i - within + half)
      turn = within << (table_bits - 1 - pass)
      (cosine, sine) = (unit_sines[turn + table_size / 4], unit_sines[turn])
      turned_real = real[high] * cosine - imaginary[high] * sine
      turned_imaginary = real[high] * sine + imaginary[high] * cosine
      real[high] = real[low] - turned_real
      imaginary[high] = imaginary[low] - turned_imaginary
      real[low] += turned_real
      imaginary[low] += turned_imaginary
    }
  }

  real
}

// With its bits in the opposite order.
fn mirrored(index: Index) -> Index { Int(u32(index).reverse_bits() >> (32 - table_bits)) }
