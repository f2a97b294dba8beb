// Why a stop between two orbits that are on the glass is on it too.
part of travel

// Whether (x, y) is within `room` of the middle.
spec fn is_within(x: Int, y: Int, room: Int) -> Bool { room >= 0 and x * x + y * y <= room * room }

proof fn stays_on_glass(start: Orbit, end: Orbit, stop: Stop, x: Int, y: Int, radius: Int) {
  require is_in_step(x, start.x, end.x, stop), is_in_step(y, start.y, end.y, stop)
  require is_in_step(radius, start.radius, end.radius, stop)
  claim is_within(x, y, rim - radius)

  // This is the stop before it's rounded, sixteen times as large.
  (p, q) = (last_stop - stop, stop)
  (from_room, to_room) = (rim - start.radius, rim - end.radius)

  // Each end's share fits in its share of the room, and so their sum fits in the sum.
  scaled_is_within(start.x, start.y, from_room, p)
  scaled_is_within(end.x, end.y, to_room, q)
  sum_is_within(p * start.x, p * start.y, p * from_room, q * end.x, q * end.y, q * to_room)

  // Rounding only brings the center in and leaves it more room.
  square_grows(16 * x, p * start.x + q * end.x)
  square_grows(16 * y, p * start.y + q * end.y)
  square_grows(p * from_room + q * to_room, 16 * (rim - radius))
}

proof fn scaled_is_within(x: Int, y: Int, room: Int, times: Int) {
  require is_within(x, y, room), times >= 0
  claim is_within(times * x, times * y, times * room)
}

// The triangle inequality.
proof fn sum_is_within(x: Int, y: Int, room: Int, u: Int, v: Int, more: Int) {
  require is_within(x, y, room), is_within(u, v, more)
  claim is_within(x + u, y + v, room + more)

  (along, across) = (x * u + y * v, x * v - y * u)

  // So the dot product is no more than the product of the lengths.
  prove along * along + across * across == (x * x + y * y) * (u * u + v * v)
  product_grows(x * x + y * y, room * room, u * u + v * v, more * more)
  root_is_smaller(along, across, room * more)
}

proof fn product_grows(a: Int, above_a: Int, b: Int, above_b: Int) {
  require 0 <= a <= above_a, 0 <= b <= above_b
  claim a * b <= above_a * above_b
}

proof fn root_is_smaller(x: Int, y: Int, room: Int) {
  require is_within(x, y, room)
  claim x <= room
}

proof fn square_grows(small: Int, large: Int) {
  require small.abs() <= large.abs()
  claim small * small <= large * large
}
