// When one note jumps along its route, it alone fades from where it was. That takes as long as a
// Fade does.
part of synth

// It lasts for `left` more samples. The note can jump again meanwhile, so there may be several
// traces, whose shares add up to 1.
type Wake { traces: List<Trace> = [], left: Size = 0 }
data Trace { place: Place, share: Share }

// The fade begins again from just the mixture that's sounding now.
fn Wake.add(edit self, place: Place, fade_length: Size) {
  older: Share = F64(@left) / F64(fade_length)
  for edit trace in @traces { trace.share *= older }
  @traces.push(Trace { place, share: 1.0 - older })
  @traces.retain(trace => trace.share > 0.0)
  @left = fade_length
}
