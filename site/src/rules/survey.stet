// Finds the sound at each of the stops. A worker runs this as Wasm, which takes a third of the
// time.
import ./body { Pitch, with_body }
import ./color { Color }
import ./flower { Flower }
import ./geometry { Repeats }
import ./orbit { Orbit }
import ./rod { Rod }
import ./route { Route }
import ./spectrum { Percent, harmonics }
import ./tone { Tone }
import ./travel { last_stop, stop_between }
import ./wave { Wave }

// All of a patch that the stops depend on. Only plain data can be passed to Wasm, so the flower is
// in parts.
pub data Plan {
  repeats: Repeats,
  ground: Color,
  rods: List<Rod>,
  start: Orbit,
  end: Orbit,
  melt: Percent,
  body: Percent,
}

// `cycles` has the cycles in each stop's lap.
pub data Survey { route: Route, cycles: List<Int> }

// The page's own thread calls `Survey.of`, so that it needn't load the Wasm.
export fn survey_in_wasm(plan: Plan) -> Survey { Survey.of(plan) }

pub fn Survey.of(plan: Plan) -> Survey {
  // Each stop has the harmonics of a still orbit there, and so is silent if that is.
  claim result.route.tones.size == last_stop + 1
  claim every stop in 0..=last_stop {
    if Flower(plan.repeats, plan.ground, plan.rods) returns glass
        and Wave.traced(glass, stop_between(plan.start, plan.end, stop)) returns still
        and Tone.unprepared(with_body(harmonics(still, plan.melt), plan.body)) returns expected {
      identical(result.route.tones[stop], expected)
        and result.route.tones[stop].is_silent() == still.is_silent()
    }
  }

  // With Body at 0, nothing is added between the stops either.
  claim result.route.pitches.is_empty() == (plan.body == 0)

  flower = Flower(plan.repeats, plan.ground, plan.rods)
  waves = List.filled_by(
    last_stop + 1,
    stop => Wave.traced(flower, stop_between(plan.start, plan.end, stop)),
  )
  bare = waves.map(wave => harmonics(wave, plan.melt))
  Survey {
    route: Route {
      tones: bare.map(all => Tone.unprepared(with_body(all, plan.body))),
      pitches: if plan.body == 0 { [] } else { bare.map(all => Pitch.of(all, plan.body)) },
    },
    cycles: waves.map(wave => wave.cycles_per_lap()),
  }
}
