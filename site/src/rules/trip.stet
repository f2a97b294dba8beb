// Where one note is on its way from Start to End. It counts in whole numbers, so that a note that
// has arrived is exactly at its stop.
import ./travel { Stop, Time, last_stop }

pub const stop_length = 1 << 40
const leg = last_stop * stop_length

// How far a note is from Start.
pub type Place = Int where 0 <= it <= leg

// How far a note goes in each sample. With Travel off, that's nowhere.
pub data Pace { stride: Place = 0, returns: Bool = false }

// The stride is rounded up, so that a note is never late.
pub fn Pace.of(time: Time, returns: Bool, samples_a_second: Size) -> Pace {
  require samples_a_second >= 100

  Pace { stride: (100 * leg).ceil_div(time * samples_a_second), returns }
}

// The second leg is the way back.
type Covered = Int where 0 <= it < 2 * leg

pub type Trip { covered: Covered, is_parked: Bool }

pub fn Trip.new() -> Trip { Trip { covered: 0, is_parked: false } }

pub fn Trip.parked_at(stop: Stop) -> Trip { Trip { covered: stop * stop_length, is_parked: true } }

pub fn Trip.place(self) -> Place {
  if @covered <= leg { @covered } else { 2 * leg - @covered }
}

pub fn Trip.nearest_stop(self) -> Stop { (@place() + stop_length / 2) / stop_length }

// Goes on by one sample.
pub fn Trip.advance(edit self, pace: Pace) {
  if @is_parked { return }
  if pace.returns {
    further = @covered + pace.stride
    @covered = if further < 2 * leg { further } else { further - 2 * leg }
  } else {
    @covered = min(@place() + pace.stride, leg)
  }
}
