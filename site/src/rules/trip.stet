// Where one note is on its way from Start to End. It counts in whole numbers, so that a note that
// has arrived is exactly at its stop.
import ./travel { Stop, Time, last_stop }

pub const stop_length = 1 << 40
const leg = last_stop * stop_length

// How far a note is from Start.
pub type Place = Int where 0 <= it <= leg

// How far a note goes in each sample. With Travel off, that's nowhere.
pub data Pace { stride: Place = 0, returns: Bool = false }

// The stride is rounded up, so that a note is never late.
pub fn Pace.of(time: Time, goes_back: Bool, samples_a_second: Size) -> Pace {
  require samples_a_second >= 100
  claim result.returns == goes_back

  // Time is enough to reach End, and wouldn't be with a stride that was any shorter.
  claim (result.stride - 1) * time * samples_a_second
    < 100 * leg
    <= result.stride * time * samples_a_second

  Pace { stride: (100 * leg).ceil_div(time * samples_a_second), returns: goes_back }
}

// The second leg is the way back.
type Covered = Int where 0 <= it < 2 * leg

pub type Trip { covered: Covered, is_parked: Bool }

pub fn Trip.new() -> Trip { Trip { covered: 0, is_parked: false } }

pub fn Trip.parked_at(stop: Stop) -> Trip { Trip { covered: stop * stop_length, is_parked: true } }

pub fn Trip.place(self) -> Place {
  if @covered <= leg { @covered } else { 2 * leg - @covered }
}

pub fn Trip.nearest_stop(self) -> Stop {
  claim 2 * (result * stop_length - @place()).abs() <= stop_length

  (@place() + stop_length / 2) / stop_length
}

// Without Return it heads for End and stays. With it, it goes there and back, over and over.
pub spec fn Trip.after(self, samples: Size, pace: Pace) -> Trip {
  if @is_parked or samples == 0 { return self }
  distance = samples * pace.stride
  covered = if pace.returns {
    (@covered + distance) % (2 * leg)
  } else {
    min(@place() + distance, leg)
  }

  Trip { covered, is_parked: false }
}

// Goes on by one sample.
pub fn Trip.advance(edit self, pace: Pace) {
  claim self == (old self).after(1, pace)

  // It never skips ahead, at either end or when the pace has changed.
  claim (@place() - old @place()).abs() <= pace.stride

  if @is_parked { return }
  if pace.returns {
    further = @covered + pace.stride
    @covered = if further < 2 * leg { further } else { further - 2 * leg }
  } else {
    @covered = min(@place() + pace.stride, leg)
  }
}
