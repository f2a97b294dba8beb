// The patch that's being worked on.
import ../rules/gallery
import ../rules/orbit { Orbit }
import ../rules/patch { Patch, Shaping }

pub var patch: Patch = gallery.lotus

pub live flower = @patch.flower
pub live orbit = @patch.orbit
pub live shaping = @patch.shaping

pub fn change(patch: Patch) { @patch = patch }
pub fn adjust_orbit(orbit: Orbit) { @patch.orbit = orbit }
pub fn adjust_shaping(shaping: Shaping) { @patch.shaping = shaping }
