// What a note sounds like at each place on its trip.
import ./tone { Tone, blend }
import ./trip { Place, stop_length }

// There's a tone for each stop. A still orbit has only one, which is heard everywhere.
pub data Route { tones: List<Tone> = [] }

pub fn Route.is_silent(self) -> Bool { @tones.all(tone => tone.is_silent()) }

// Between two stops, it fades evenly from one's wave to the other's.
pub fn Route.height_at(self, place: Place, phase: F64, octaves: Int) -> F64 {
  claim if @is_silent() { result == 0.0 }

  if @tones.is_empty() { return 0.0 }
  stop = min(place / stop_length, @tones.size - 1)
  height = @tones[stop].height_at(phase, octaves)
  past = place - stop * stop_length
  if past == 0 or stop == @tones.size - 1 { return height }
  blend(height, @tones[stop + 1].height_at(phase, octaves), F64(past) / F64(stop_length))
}
