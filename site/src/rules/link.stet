// A patch as text that's short enough for a link. From left to right, its code is:
//
//     v SIZE . CHECKSUM _      The seal, which covers all that follows it.
//     FLOWER _ ORBIT _ SHAPING
//     _ ROD                    For each rod, from back to front.
//     t TRAVEL                 If Travel has been touched.
//     b BODY                   If Body isn't 0.
//
// Each of those is a row of numbers, with dots between them. An older link has no seal, and ends
// with its rods.
import crc { crc32 }
import ./color { Color }
import ./flower { Flower, most_rods }
import ./geometry { Distance, Point, Repeats }
import ./orbit { Coordinate, Orbit, Squeeze, Tilt }
import ./patch { Patch, Shaping }
import ./rod { Angle, Rod, Stretch }
import ./spectrum { Percent }
import ./travel { Time, Travel }

const no_casing = -1

pub fn code_of(shared: Patch) -> Text { sealed(rows_of(shared)) }

// Whether they differ only in what a link doesn't carry, which is their rods' ids.
pub fn is_same(a: Patch, b: Patch) -> Bool { code_of(a) == code_of(b) }

// Returns none if the code is damaged.
pub fn patch_of(code: Str) -> Patch? {
  if not code.starts_with("v") { return plain_patch_of(code) }
  (seal, rest) = code.cut('_')
  rows = try rest
  if seal != seal_of(rows) { return none }

  (before_body, body) = rows.cut('b')
  (plain, travel) = before_body.cut('t')
  var shared = try plain_patch_of(plain)
  if travel is some(row) { shared.travel = try travel_of(try numbers_in(row)) }
  if body is some(number) { shared.shaping.body = try Percent.of(try number.to_int()) }
  shared
}

fn sealed(rows: Str) -> Text { "{seal_of(rows)}_{rows}" }

// It begins with a letter, so that no beginning of a code can pass for an older link.
fn seal_of(rows: Str) -> Text { "v{rows.size}.{crc32(0, rows)}" }

// A newly copied link that has lost any of its end is refused.
pub proof fn cut_is_refused(shared: Patch, cut: Str) {
  claim if code_of(shared) returns code and 1 <= cut.size < code.size and code.starts_with(cut) {
    patch_of(cut) is none
  }

  if rows_of(shared) returns rows { seal_shows_cut(rows, cut) }
}

proof fn seal_shows_cut(rows: Str, cut: Str) {
  claim if sealed(rows) returns code and 1 <= cut.size < code.size and code.starts_with(cut) {
    patch_of(cut) is none
  }

  if sealed(rows) returns code and 1 <= cut.size < code.size and code.starts_with(cut) {
    seal = seal_of(rows)
    prove not seal.has('_')
    prove cut.starts_with("v")

    // It stops within the seal, or else has fewer bytes of rows than the seal says.
    if cut.size > seal.size {
      left = rows.bytes[..cut.size - seal.size - 1]
      prove cut.bytes == seal.bytes + ['_'] + left
    }
  }
}

fn rows_of(shared: Patch) -> Text {
  (glass, path, shaping) = (shared.flower, shared.orbit, shared.shaping)
  var rows: List<List<Int>> = [
    [glass.repeats, Int(glass.ground)],
    [path.x, path.y, path.radius, path.squeeze, path.tilt],
    [shaping.breath, shaping.melt, shaping.attack, shaping.release, shaping.room],
  ]
  for layer in glass.layers { rows.push(row_of(layer.rod)) }
  var text = rows.map(row => text_of(row)).join("_")
  if shared.travel != Travel {} { text.add("t{text_of(travel_row(shared.travel))}") }
  if shaping.body != 0 { text.add("b{shaping.body}") }
  text
}

fn text_of(row: [Int]) -> Text { row.map(number => "{number}").join(".") }

// End shares Start's tilt, so the row has none for it.
fn travel_row(travel: Travel) -> List<Int> {
  var row: List<Int> = [Int(travel.is_on), travel.time, Int(travel.returns)]
  if travel.end is some(end) { row.extend([end.x, end.y, end.radius, end.squeeze]) }
  row
}

fn row_of(rod: Rod) -> List<Int> {
  casing = rod.casing.map(color => Int(color)) else no_casing
  [Int(rod.color), casing, rod.radius, rod.stretch, rod.distance, rod.angle]
}

fn numbers_in(row: Str) -> List<Int>? {
  var numbers = List<Int>()
  for number in row.split('.') { numbers.push(try number.to_int()) }
  numbers
}

// The rows that every link has, which leave out Travel and Body.
fn plain_patch_of(text: Str) -> Patch? {
  var rows = List<List<Int>>()
  for row in text.split('_') { rows.push(try numbers_in(row)) }
  if not (3 <= rows.size <= 3 + most_rods) { return none }
  Patch {
    flower: try flower_of(rows[0], rows[3..]),
    orbit: try orbit_of(rows[1]),
    shaping: try shaping_of(rows[2]),
  }
}

fn flower_of(row: [Int], rod_rows: [List<Int>]) -> Flower? {
  [repeats, ground] = row else return none
  var rods = List<Rod>()
  for rod_row in rod_rows { rods.push(try rod_of(rod_row)) }
  Flower(try Repeats.of(repeats), try Color.all.get(ground), rods)
}

fn rod_of(row: [Int]) -> Rod? {
  [core, casing, radius, stretch, distance, angle] = row else return none
  Rod {
    color: try Color.all.get(core),
    casing: if casing == no_casing { none } else { try Color.all.get(casing) },
    radius: try rod.Radius.of(radius),
    stretch: try Stretch.of(stretch),
    distance: try Distance.of(distance),
    angle: try Angle.of(angle),
  }
}

fn orbit_of(row: [Int]) -> Orbit? {
  [x, y, radius, squeeze, tilt] = row else return none
  shape = Orbit {
    radius: try orbit.Radius.of(radius),
    squeeze: try Squeeze.of(squeeze),
    tilt: try Tilt.of(tilt),
  }

  shape.moved_to(Point { x: F64(try Coordinate.of(x)), y: F64(try Coordinate.of(y)) })
}

fn shaping_of(row: [Int]) -> Shaping? {
  [breath, melt, attack, release, room] = row.map(number => Percent.of(number)) else return none
  Shaping {
    breath: try breath,
    melt: try melt,
    attack: try attack,
    release: try release,
    room: try room,
  }
}

fn travel_of(row: [Int]) -> Travel? {
  [is_on, time, returns, ..] = row else return none
  if is_on is not 0 | 1 or returns is not 0 | 1 { return none }
  at_rest = Travel { time: try Time.of(time), returns: returns == 1 }
  if row.size == 3 and is_on == 0 { return at_rest }

  // Every orbit needs a tilt, and Travel keeps End's at 0.
  [x, y, radius, squeeze] = row[3..] else return none
  end = try orbit_of([x, y, radius, squeeze, 0])
  Travel { ..at_rest.with_end(end), is_on: is_on == 1 }
}
