// Everything that makes up one sound.
import json { Json }
import ./command { Envelope }
import ./flower { Flower }
import ./orbit { Orbit }
import ./spectrum { Percent }
import ./travel { Stop, Terminus, Travel, stop_between }

// With Travel on, the orbit is its Start.
pub data Patch is Json {
  flower: Flower,
  orbit: Orbit,
  shaping: Shaping = Shaping {},
  travel: Travel = Travel {},
}

pub fn Patch.orbit_at(self, terminus: Terminus) -> Orbit {
  match terminus {
    :start => @orbit
    :end => @travel.end_for(@orbit)
  }
}

pub fn Patch.orbit_at_stop(self, stop: Stop) -> Orbit {
  stop_between(@orbit, @orbit_at(:end), stop)
}

// The two ends share a tilt, so that changes for both.
pub fn Patch.set_orbit(edit self, terminus: Terminus, orbit: Orbit) {
  match terminus {
    :start => @orbit = orbit
    :end => {
      @orbit.tilt = orbit.tilt
      @travel = @travel.with_end(orbit)
    }
  }
}

// What's done to the wave on its way to the ear. Each is the position of a slider.
pub data Shaping is Json {
  breath: Percent = 0,
  melt: Percent = 25,
  body: Percent = 0,
  attack: Percent = 10,
  release: Percent = 35,
  room: Percent = 30,
}

// The curves give most of each slider to the short times, where a small change is easily heard.
pub fn Shaping.envelope(self) -> Envelope {
  Envelope {
    attack: 0.003 + 1.5 * (F64(@attack) / 100.0).powi(3),
    release: 0.03 + 3.0 * (F64(@release) / 100.0).powi(2),
  }
}
