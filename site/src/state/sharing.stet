// Links that carry a whole patch after their #, so that no server has to keep it.
import browser
import router
import widgets/toasts
import ../rules/link
import ../rules/patch { Patch }
import ./keepsakes
import ./studio

pub action copy_link() {
  skip if running

  address = "{window.location.origin}{window.location.pathname}#{link.code_of(studio.patch)}"
  if await Clipboard.write(address) {
    toasts.show("Copied a link to this flower and its sound.", kind: :success)
  } else {
    toasts.show("This browser wouldn't copy the link.", kind: :error)
  }
}

task open_link {
  run while not router.fragment().is_empty()

  match link.patch_of(router.fragment()) {
    some(shared) => receive(shared)
    none => toasts.show("That link is damaged, so its flower couldn't be opened.", kind: :warning)
  }

  // If the code stayed in the address, a reload would throw away whatever was done since.
  router.replace("/")
}

// Someone who follows a link hasn't asked to give up their own flower, and Undo goes with the tab.
fn receive(shared: Patch) {
  own = studio.patch
  if link.code_of(own) != link.code_of(shared) and not keepsakes.is_on_shelf(own) {
    keepsakes.keep(own)
    toasts.show("The flower that was here is now on the shelf.")
  }

  studio.change(shared)
}
