// The sound that follows from the patch, as the charts show it and as the speaker plays it.
import ../rules/body { with_body }
import ../rules/note { Note }
import ../rules/orbit { Orbit }
import ../rules/route { Route }
import ../rules/spectrum
import ../rules/tone { Tone }
import ../rules/travel { Stop }
import ../rules/wave { Wave }
import ./motion
import ./player
import ./stops
import ./studio

// The note and the stop that are shown.
pub live note: Note = if studio.travels {
  player.newest_held else player.latest_note
} else {
  player.latest_note
}

pub live stop: Stop = player.newest_held.map(held => motion.stop_of(held)) else studio.chosen.stop

pub live orbit = orbit_at(@stop)
pub live wave = Wave.traced(studio.flower, @orbit)
pub live harmonics = with_body(spectrum.harmonics(@wave, studio.shaping.melt), studio.shaping.body)
pub live tone = Tone.of(@harmonics)

// What the keys play. With Travel on, it's none until the stops have first been found.
pub live route: Route? = if studio.travels { stops.latest?.route } else { Route.still(@tone) }

pub live keys_are_silent =
  @wave.is_silent() and (not studio.travels or (stops.latest?.route.is_silent() else false))

pub fn orbit_at(stop: Stop) -> Orbit {
  if studio.travels { return studio.patch.orbit_at_stop(stop) }
  studio.orbit.shrunk(motion.exhaled * F64(studio.shaping.breath) / 100.0)
}
