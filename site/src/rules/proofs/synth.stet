// Why an orbit within one color is silent all the way to the synthesizer's output.
part of synth

// Whatever it was playing, and whichever keys are down, a synthesizer that's given the tone of a
// lap within one color makes only zeros, once two fades and a block have gone by. This is here for
// its claim, and the page doesn't call it.
pub fn one_color_makes_only_zeros(
  take synth: Synth,
  wave: Wave,
  melt: Percent,
  body: Percent,
  take block: List<F32>,
  blocks_before: Size,
) -> List<F32> {
  require wave.colors.all(crossed => crossed == wave.colors[0])
  require blocks_before * block.size >= 2 * synth.fade.length + block.size
  claim result.size == old block.size and every sample in result { sample == 0.0 }

  prove repeats_after(wave.colors, 1)
  spec size = block.size
  spec longest = 2 * synth.fade.length + size
  synth.obey(:route(Route.still(Tone.of(with_body(harmonics(wave, melt), body)))))
  for done in 0..blocks_before {
    invariant synth.is_hushed()
      and block.size == size
      and synth.lag(size) <= max(longest - done * size, 0)

    synth.fill(edit block)
  }

  synth.fill(edit block)
  block
}
