// Euclid's algorithm, run on the turns that leave a lap the same.
part of wave

spec fn common_divisor(a: Size, b: Size) -> Int {
  require a >= 1
  decreases a + b
  claim 1 <= result <= a

  if b == 0 { a } else if a <= b { common_divisor(a, b - a) } else { common_divisor(a - b, b) }
}

proof fn divides_both(a: Size, b: Size) {
  require a >= 1
  decreases a + b
  claim a % common_divisor(a, b) == 0 and b % common_divisor(a, b) == 0

  if b == 0 { return }
  if a <= b {
    divides_both(a, b - a)
    divides_sum(common_divisor(a, b), a, b - a)
  } else {
    divides_both(a - b, b)
    divides_sum(common_divisor(a, b), a - b, b)
  }
}

proof fn divides_sum(divisor: Size, a: Size, b: Size) {
  require divisor >= 1, a % divisor == 0, b % divisor == 0
  claim (a + b) % divisor == 0
}

proof fn divides_multiple(a: Size, b: Size, c: Size) {
  require a >= 1, b >= 1, b % a == 0, c % b == 0
  claim c % a == 0

  prove c == a * ((b / a) * (c / b))
}

proof fn common_turn(colors: [Color], a: Size, b: Size) {
  require a >= 1, matches_when_turned(colors, a), matches_when_turned(colors, b)
  decreases a + b
  claim matches_when_turned(colors, common_divisor(a, b))

  if b == 0 { return }
  if a <= b {
    turn_back(colors, b, a)
    common_turn(colors, a, b - a)
  } else {
    turn_back(colors, a, b)
    common_turn(colors, a - b, b)
  }
}

proof fn turn_back(colors: [Color], forward: Size, back: Size) {
  require back <= forward, matches_when_turned(colors, forward), matches_when_turned(colors, back)
  claim matches_when_turned(colors, forward - back)
}

proof fn repeat_is_turn(colors: [Color], length: Size) {
  require repeats_after(colors, length), length <= colors.size
  claim matches_when_turned(colors, length)

  prove every i in 0..length { colors[i] == colors[i - length + colors.size] } by {
    same_in_every_cycle(colors, length, i, colors.size / length - 1)
  }
}

proof fn same_in_every_cycle(colors: [Color], length: Size, at: Size, cycles: Size) {
  require repeats_after(colors, length), at + cycles * length < colors.size
  claim colors[at] == colors[at + cycles * length]

  if cycles > 0 { same_in_every_cycle(colors, length, at, cycles - 1) }
}
