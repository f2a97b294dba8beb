// A key or a button that's let go in another window, or on another page, is never reported.

// Waits until the window loses the focus, or the page is left. Forward may bring it back as it was.
pub fn wait_for_leaving() { await Window.wait_for(["blur", "pagehide"]) }
