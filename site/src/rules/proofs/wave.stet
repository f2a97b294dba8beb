// Euclid's algorithm, run on the turns that leave a lap the same.
part of wave

spec fn common_divisor(a: Size, b: Size) -> Int {
  require a >= 1
  decreases a + b
  claim 1 <= result <= a

  if b == 0 { a } else if a <= b { common_divisor(a, b - a) } else { common_divisor(a - b, b) }
}

proof fn divides_both(a: Size, b: Size) {
  require a >= 1
  decreases a + b
  claim a % common_divisor(a, b) == 0 and b % common_divisor(a, b) == 0

  if b == 0 { return }
  if a <= b { divides_both(a, b - a) } else { divides_both(a - b, b) }
}

// If two turns leave a lap the same, so does their difference.
proof fn common_turn(colors: [Color], a: Size, b: Size) {
  require a >= 1, matches_when_turned(colors, a), matches_when_turned(colors, b)
  decreases a + b
  claim matches_when_turned(colors, common_divisor(a, b))

  if b == 0 { return }
  if a <= b { common_turn(colors, a, b - a) } else { common_turn(colors, a - b, b) }
}

// The last cycle is the same as the first, so the match carries on across the end of the lap.
proof fn repeat_is_turn(colors: [Color], length: Size) {
  require repeats_after(colors, length), length <= colors.size
  claim matches_when_turned(colors, length)

  prove every i in 0..length { colors[i] == colors[i - length + colors.size] } by {
    same_in_every_cycle(colors, length, i, colors.size / length - 1)
  }
}

proof fn same_in_every_cycle(colors: [Color], length: Size, at: Size, cycles: Size) {
  require repeats_after(colors, length), at + cycles * length < colors.size
  claim colors[at] == colors[at + cycles * length]

  if cycles > 0 { same_in_every_cycle(colors, length, at, cycles - 1) }
}
