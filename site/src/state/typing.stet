// What she has typed in the field that has the focus, and hasn't entered yet. Notes are saved at
// each key, so their typing is already a step of the book's Undo.
import browser

pub var is_unsaved = false

// Each `Field` has this as its `key`. So typing is taken back by drawing them afresh from the
// sheet, and the browser is left with no change to report.
pub var fresh_starts = 0

// The typing that Undo's key has just taken back.
var taken_back: Text? = none

// Whether her last key spelled out the very figure that the field has as its `data-figure`.
var has_retyped = false

pub fn listen() {
  document.on_focusin(_ => @has_retyped = false)
  document.on_input(event => {
    field = focused_field()
    is_deletion = event.as<InputEvent>() is some(input) and input.data is none
    shows_figure = field is some(input) and input.get_attribute("data-figure") == input.value
    @has_retyped = shows_figure and not is_deletion
    (@is_unsaved, @taken_back) = (field is not none, none)
  })

  document.on_change(_ => @is_unsaved = false)
  document.on_focusout(_ => end())
  document.on_beforeinput(event => {
    match event.input_type {
      // Enter is no change to the browser if the text is as it was.
      "insertLineBreak" => end()

      // Its own undo, as from the Edit menu, would go back through the text of every field.
      "historyUndo" | "historyRedo" => {
        event.prevent_default()
        _ = if event.input_type == "historyUndo" { take_back() } else { bring_back() }
      }
      else => {}
    }
  })
}

fn end() { (@is_unsaved, @taken_back) = (false, none) }

// A figure that's typed out again is no change to the browser, so its blank has to ask about that.
pub fn finish_retyping() -> Bool { replace(edit @has_retyped, false) }

pub fn finish() {
  field = focused_field() else return
  field.blur()
  field.focus(prevent_scroll: true)
}

// Returns false if she isn't typing.
pub fn take_back() -> Bool {
  was_typing = is_under_way()
  end()
  if was_typing { start_afresh() }
  was_typing
}

action start_afresh() {
  skip if running

  field = focused_field() else return
  place = fields().find_where(it => it.is_same_node(field)) else return
  typed = field.value
  @fresh_starts += 1
  await next_draw()
  fresh = fields().get(place) else return
  fresh.focus(prevent_scroll: true)
  fresh.select()
  if typed != fresh.value and fresh.type == "text" { @taken_back = typed }
}

// Returns false if she isn't typing, and has none to bring back.
pub fn bring_back() -> Bool {
  field = focused_field() else return false
  typed = @taken_back else return is_under_way()

  // Text that's only assigned wouldn't be saved at Enter.
  field.select()
  _ = document.exec_command(:insert_text, typed)
  true
}

// An entry that was refused stays in its field, and is still only typing.
fn is_under_way() -> Bool {
  @is_unsaved or (focused_field() is some(field) and not field.validity.valid)
}

// A slider is saved as it moves, and reports no change if it's let go where it began.
fn focused_field() -> HTMLInputElement? {
  field = try document.active_element?.as<HTMLInputElement>()
  if field.type == "range" { none } else { field }
}

fn fields() -> List<HTMLInputElement> {
  document.query_selector_all("input").filter_map(it => it.as<HTMLInputElement>())
}
