// Links that carry a whole patch after their #, so that no server has to keep it.
import browser
import router
import widgets/toasts
import ../rules/link
import ./keepsakes
import ./studio

pub action copy_link() {
  skip if running

  address = "{window.location.origin}{window.location.pathname}#{link.code_of(studio.patch)}"
  if await Clipboard.write(address) {
    toasts.show("Copied a link to this flower and its sound.", kind: :success)
  } else {
    toasts.show("This browser wouldn't copy the link.", kind: :error)
  }
}

task open_link {
  run while not router.fragment().is_empty()

  match link.patch_of(router.fragment()) {
    some(shared) => keepsakes.try_link(shared)
    none => toasts.show("That link is damaged, so its flower couldn't be opened.", kind: :warning)
  }

  // If the code stayed in the address, a reload would throw away whatever was done since.
  router.replace("/")
}
