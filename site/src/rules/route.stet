// What a note sounds like at each place on its trip.
import math { tau }
import ./body { Pitch, top_up }
import ./tone { Tone, blend }
import ./travel { last_stop }
import ./trip { Place, stop_length }

// There's a tone for each stop. A still orbit has only one, which is heard everywhere. With Body,
// a trip has each stop's pitch too.
pub data Route { tones: List<Tone> = [Tone.silence()], pitches: List<Pitch> = [] }
  where (tones.size == 1 or tones.size == last_stop + 1)
    and (pitches.is_empty() or pitches.size == tones.size)

pub fn Route.still(take tone: Tone) -> Route { Route { tones: [tone] } }

pub fn Route.is_silent(self) -> Bool { @tones.all(tone => tone.is_silent()) }

pub fn Route.is_still(self) -> Bool { @tones.size == 1 }

// Prepares the tones that are heard within `reach` of a place.
pub fn Route.prepare(edit self, place: Place, reach: Int, octaves: Int) {
  claim @is_silent() == old @is_silent()

  is_still = @is_still()
  for stop, edit there in @tones {
    if is_still or (stop * stop_length - place).abs() < reach + stop_length {
      there.prepare(octaves)
    }
  }
}

// Between two stops, it fades evenly from one's wave to the other's, and Body keeps its pitch up.
pub fn Route.height_at(self, place: Place, phase: F64, octaves: Int) -> F64 {
  claim if @is_silent() { result == 0.0 }

  // At a stop, nothing is heard but that stop's tone.
  claim every stop, there in @tones {
    if place == stop * stop_length { identical(result, there.height_at(phase, octaves)) }
  }

  claim if @pitches.is_empty() and not @is_still() and place % stop_length != 0 {
    identical(
      result,
      blend(
        @tones[place / stop_length].height_at(phase, octaves),
        @tones[place / stop_length + 1].height_at(phase, octaves),
        F64(place % stop_length) / F64(stop_length),
      ),
    )
  }

  if @is_still() { return @tones[0].height_at(phase, octaves) }
  stop = place / stop_length
  height = @tones[stop].height_at(phase, octaves)
  past = place - stop * stop_length
  if past == 0 { return height }
  share = F64(past) / F64(stop_length)
  faded = blend(height, @tones[stop + 1].height_at(phase, octaves), share)
  if @pitches.is_empty() or octaves < 0 { return faded }

  // Beside a silent stop there's only one pitch, and nothing to cancel it.
  if @tones[stop].is_silent() or @tones[stop + 1].is_silent() { return faded }
  added = top_up(@pitches[stop], @pitches[stop + 1], share)
  faded + added.cosine * (tau * phase).cos() + added.sine * (tau * phase).sin()
}
