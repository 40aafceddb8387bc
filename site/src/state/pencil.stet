// The box that's picked, and the changes that are made to the diagram.
import widgets/toasts
import ../rules/drawing
import ../rules/kinds { Kind }
import ../rules/links { Id }
import ../rules/sheet { Sheet }
import ./book
import ./paper

// The sheet's key, and a box on that sheet.
var picked: (Text, Id)? = none

// A pick lapses when its box is removed or its sheet is put away.
pub live selected: Id? = match @picked {
  some((key, id)) if key == book.open_key and book.sheet.stations.has(id) => id
  else => none
}

pub fn select(id: Id) { @picked = (book.open_key, id) }

pub fn deselect() { @picked = none }

pub fn add(kind: Kind) {
  point = paper.point_in_view() else return
  add_by(sheet => drawing.add_near(edit sheet, kind, kind.label, point))
}

// Runs a change that adds a box, and then turns to that box.
fn add_by(add_box: fn(edit Sheet) -> Id) {
  var id = 0
  book.change(sheet => id = add_box(edit sheet))
  select(id)
  Window.focus("box-{id}")
}

pub fn remove_selected() {
  id = @selected else return
  toasts.show("Removed {book.worked.name(id)}. Undo brings it back, with its lines and weights.")
  book.change(sheet => sheet.remove(id))
}
