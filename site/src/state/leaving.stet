// An entry is saved when she leaves its field, so leaving the page has to count as that too.
import browser

// Whether the field that has the focus has an entry that isn't saved yet.
var is_writing = false

pub fn listen() {
  document.on_input(_ => @is_writing = focused_field() is not none)
  document.on_change(_ => @is_writing = false)
  document.on_focusout(_ => @is_writing = false)

  // A tablet may close a hidden page without telling it.
  document.on_visibilitychange(_ => if @is_writing and document.hidden { finish_entry() })

  // A save that begins this late may not finish, so the browser asks her before she goes.
  window.on_beforeunload(event => {
    if not @is_writing { return }
    event.prevent_default()
    finish_entry()
  })
}

fn focused_field() -> HTMLInputElement? { document.active_element?.as<HTMLInputElement>() }

fn finish_entry() {
  field = focused_field() else return
  field.blur()
  field.focus(prevent_scroll: true)
}
