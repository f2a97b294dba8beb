// The sounds of Travel's stops. A worker finds them, since on a heavy flower that would
// hold up the keys.
import worker
import ../rules/survey { Plan, Survey, survey_in_wasm }
import ./studio

live plan = Plan {
  repeats: studio.flower.repeats,
  ground: studio.flower.ground,
  rods: studio.flower.rods(),
  start: studio.patch.orbit_at(:start),
  end: studio.patch.orbit_at(:end),
  melt: studio.shaping.melt,
  body: studio.shaping.body,
}

// It's none while Travel is off, and is a moment behind the patch.
pub var latest: Survey? = none

// A change doesn't stop the work that's under way, or nothing would be heard until a drag paused.
task keep_up {
  restart on studio.travels

  @latest = none
  while studio.travels {
    surveyed = @plan
    @latest = await worker.run(() => survey_in_wasm(surveyed)) else Survey.of(surveyed)
    await until @plan != surveyed
  }
}
