// Travel gives the orbit a second end, and a row of stops on the way there.
import json { Json }
import ./geometry { rim }
import ./orbit { Orbit }

part proofs/travel

pub const last_stop = 16
pub type Stop = Int where 0 <= it <= last_stop

pub table Terminus | label: Str | stop: Stop {
  start            | "Start"    | 0
  end              | "End"      | last_stop
}

// In hundredths of a second.
pub const shortest_time = 5
pub const longest_time = 800
pub type Time = Int where shortest_time <= it <= longest_time

// There's no End until Travel is first turned on. It has Start's tilt, and none of its own.
pub data Travel is Json {
  is_on: Bool = false,
  end: Orbit? = none,
  time: Time = 100,
  returns: Bool = false,
} where if end is some(kept) { kept.tilt == 0 } else { not is_on }

pub fn Travel.end_for(self, start: Orbit) -> Orbit {
  Orbit { ..@end else start.shrunk(1.0), tilt: start.tilt }
}

pub fn Travel.with_end(self, end: Orbit) -> Travel {
  Travel { ..self, end: Orbit { ..end, tilt: 0 } }
}

pub fn Travel.switched(self, is_on: Bool, start: Orbit) -> Travel {
  Travel { ..@with_end(@end_for(start)), is_on }
}

// Rounding toward zero makes a stop no larger and no farther out, so it stays on the glass.
pub fn stop_between(start: Orbit, end: Orbit, stop: Stop) -> Orbit {
  claim never panics  // An Orbit that was off the glass would.
  claim result.tilt == start.tilt
  claim if stop == 0 { result == start }
  claim if stop == last_stop { result == Orbit { ..end, tilt: start.tilt } }
  claim is_in_step(result.x, start.x, end.x, stop)
    and is_in_step(result.y, start.y, end.y, stop)
    and is_in_step(result.radius, start.radius, end.radius, stop)
    and is_in_step(result.squeeze, start.squeeze, end.squeeze, stop)

  (x, y) = (stepped(start.x, end.x, stop), stepped(start.y, end.y, stop))
  radius = stepped(start.radius, end.radius, stop)
  proof stays_on_glass(start, end, stop, x, y, radius)
  Orbit { x, y, radius, squeeze: stepped(start.squeeze, end.squeeze, stop), tilt: start.tilt }
}

// Whether a number is `stop` sixteenths of the way, rounded toward zero.
spec fn is_in_step(rounded: Int, from: Int, to: Int, stop: Stop) -> Bool {
  sixteenths = 16 * from + stop * (to - from)
  (sixteenths - 16 * rounded).abs() < 16 and (16 * rounded).abs() <= sixteenths.abs()
}

fn stepped(from: Int, to: Int, stop: Stop) -> Int {
  (from * (last_stop - stop) + to * stop) / last_stop
}
