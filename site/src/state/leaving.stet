// An entry is saved when she leaves its field, so leaving the page has to count as that too.
import browser
import ./typing

pub fn listen() {
  // A tablet may close a hidden page without telling it.
  document.on_visibilitychange(_ => if typing.is_unsaved and document.hidden { typing.finish() })

  // A save that begins this late may not finish, so the browser asks her before she goes.
  window.on_beforeunload(event => {
    if not typing.is_unsaved { return }
    event.prevent_default()
    typing.finish()
  })
}
