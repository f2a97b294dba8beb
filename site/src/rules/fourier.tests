import random

test "a table is the plain sum of its harmonics" (count: u8, seed: Int) {
  var dice = random.new(seed)
  cosines = List.filled_by(Int(count) + 1, _ => dice.float() - 0.5)
  sines = List.filled_by(Int(count) + 1, _ => dice.float() - 0.5)
  heights = heights_of(cosines, sines)
  for at in dice.below(67)..table_size by 67 {
    var sum = 0.0
    for i, cosine in cosines {
      angle = tau * F64((i + 1) * at % table_size) / F64(table_size)
      sum += cosine * angle.cos() + sines[i] * angle.sin()
    }

    expect (heights[at] - sum).abs() < 1e-12
  }
}
