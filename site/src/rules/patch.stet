// Everything that makes up one sound.
import ./flower { Flower }
import ./orbit { Orbit }
import ./spectrum { Percent }

pub data Patch { flower: Flower, orbit: Orbit, shaping: Shaping = Shaping {} }

// What's done to the wave on its way to the ear. Each is the position of a slider.
pub data Shaping {
  breath: Percent = 0,
  melt: Percent = 25,
  attack: Percent = 10,
  release: Percent = 35,
  room: Percent = 30,
}
