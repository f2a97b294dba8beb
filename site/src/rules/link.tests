test "a patch comes back from its code" (
  repeats: Repeats,
  ground: Color,
  rods: List<Rod>,
  path: Orbit,
  shaping: Shaping,
) {
  shared = Patch { flower: Flower(repeats, ground, rods), orbit: path, shaping }
  expect patch_of(code_of(shared)) == shared
}

test "Travel comes back from a code, whether it's on or off, and with or without an End" (
  rods: List<Rod>,
  path: Orbit,
  end: Orbit?,
  is_on: Bool,
  time: Time,
  returns: Bool,
) {
  var travel = Travel { time, returns }
  if end is some(kept) { travel = travel.with_end(kept).switched(is_on, path) }
  shared = Patch { flower: Flower(6, :ink, rods), orbit: path, travel }
  code = code_of(shared)
  expect patch_of(code) == shared
  for length in 0..code.size { expect patch_of(code[..length]) is none }
}

const sample = "5.3_-10.20.300.40.50_1.2.3.4.5_6.-1.80.200.500.3600"

test "a link that's already been sent keeps its meaning" {
  expect patch_of(each(sample, "v51.1229504053_{sample}")) == Patch {
    flower: Flower(5, :ink, [
      Rod { color: :ruby, radius: 80, stretch: 200, distance: 500, angle: 3600 },
    ]),
    orbit: Orbit { x: -10, y: 20, radius: 300, squeeze: 40, tilt: 50 },
    shaping: Shaping { breath: 1, melt: 2, attack: 3, release: 4, room: 5 },
  }
}

test "so does one with Travel" {
  expect patch_of(sealed("{sample}t1.250.0.160.-70.480.32"))?.travel
    == Travel { is_on: true, end: Orbit { x: 160, y: -70, radius: 480, squeeze: 32 }, time: 250 }
}

test "and one with Body, with or without Travel" {
  rows = sample + each("", "t1.250.0.160.-70.480.32")
  var expected = patch_of(sealed(rows)) else panic("the sample was refused")
  expect expected.shaping.body == 0 and code_of(expected) == sealed(rows)
  expected.shaping.body = 50
  expect patch_of(sealed("{rows}b50")) == expected and code_of(expected) == sealed("{rows}b50")
}

test "Body is refused if it's out of range, or has no seal" {
  expect patch_of(sealed("{sample}b{each("", "-1", "101", "5.5", "5b5")}")) is none
  expect patch_of("{sample}b50") is none
}

test "Travel that breaks its rules is refused, even with a good seal" {
  row = each(
    "",
    "1.100.0",
    "2.100.0.0.0.240.0",
    "1.4.0.0.0.240.0",
    "1.801.0.0.0.240.0",
    "1.100.2.0.0.240.0",
    "1.100.0.0.0.19.0",
    "1.100.0.0.0.240",
    "1.100.0.0.0.240.0.0",
  )
  expect patch_of(sealed("{sample}t{row}")) is none
}

test "a damaged code is refused" {
  (good, bad) = each(
    ("5.3", "0.3"),
    ("5.3", "5.7"),
    (".3600", ""),
    (".-1.", ".9."),
    ("-10", "-9223372036854775808"),
    (".80.", ".x."),
  )
  expect patch_of(sample.replace(good, bad)) is none
  expect patch_of(sample + "_6.-1.80.200.500.0".repeat(40)) is none
}

test "a code that has lost any of its end is refused" (rods: List<Rod>, path: Orbit) {
  code = code_of(Patch { flower: Flower(6, :ink, rods), orbit: path })
  for length in 0..code.size { expect patch_of(code[..length]) is none }
}

test "a code that has lost, gained or changed a character opens as it was shared, or not at all" (
  rods: [Rod; 2],
  path: Orbit,
  place: u8,
) {
  shared = Patch { flower: Flower(6, :ink, rods), orbit: path }
  code = code_of(shared)
  at = Int(place) % code.size
  for typed in ["", "0", "1", "7", "-", ".", "_"] {
    for rest in [at, at + 1] {
      expect (patch_of(code[..at] + typed + code[rest..]) else shared) == shared
    }
  }
}
