// When the sound changes, all the notes fade together from the old route to the new one.
part of synth

// A new tone fades in over this many seconds, which is too short to notice and too long to click.
const crossfade = 0.01

// Its length, and what's left of that, are in samples.
type Fade { from: Route = Route {}, to: Route = Route {}, length: Size, left: Size = 0 }
  claim @left <= @length and @length >= 1

fn Fade.prepare(edit self, place: Place, reach: Int, octaves: Int) {
  @to.prepare(place, reach, octaves)
  if @left > 0 { @from.prepare(place, reach, octaves) }
}

fn Fade.height_at(self, place: Place, phase: F64, octaves: Int, samples_on: Size) -> F64 {
  height = @to.height_at(place, phase, octaves)
  if samples_on >= @left { return height }
  blend(height, @from.height_at(place, phase, octaves), F64(@left - samples_on) / F64(@length))
}
