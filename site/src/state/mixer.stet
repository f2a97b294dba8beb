// What comes after the synthesizer: the echo of a room, and the volume.
import browser
import random

const echo_seconds = 2.4

// A level takes about this many seconds to change, so that a slider doesn't crackle.
const glide = 0.02

// Each is from 0 to 1.
pub data Levels { room: F64 = 0.0, volume: F64 = 0.0 }

pub type Mixer { room: GainNode, volume: GainNode }

pub fn Mixer.new(
  context: AudioContext,
  source: AudioNode,
  target: AudioNode,
  levels: Levels,
) -> Mixer {
  echo = ConvolverNode(context, buffer: room_response(context.sample_rate))
  room = GainNode(context, gain: levels.room)
  volume = GainNode(context, gain: levels.volume)
  source.connect(volume)
  source.connect(echo)
  echo.connect(room)
  room.connect(volume)
  volume.connect(target)
  Mixer { room, volume }
}

pub fn Mixer.set(self, levels: Levels) {
  now = @volume.context.current_time
  @room.gain.set_target_at_time(levels.room, now, glide)
  @volume.gain.set_target_at_time(levels.volume, now, glide)
}

// A room answers a click with noise that dies away, and each ear hears different noise.
fn room_response(sample_rate: F64) -> AudioBuffer {
  length = (echo_seconds * sample_rate).to_int_clamped(1, 1_000_000)
  buffer = AudioBuffer(length: length, number_of_channels: 2, sample_rate: sample_rate)
  for ear in 0..2 {
    var noise = random.new(ear), samples = List<F32>()
    for i in 0..length {
      samples.push(F32((noise.float() - 0.5) * (-7.0 * F64(i) / F64(length)).exp()))
    }

    buffer.copy_to_channel(Float32Array(samples), ear)
  }

  buffer
}
