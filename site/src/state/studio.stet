// The patch that's being worked on, and the wave that follows from it.
import ../rules/gallery
import ../rules/patch { Patch }

pub var patch: Patch = gallery.lotus

pub live flower = @patch.flower

pub fn change(patch: Patch) { @patch = patch }
