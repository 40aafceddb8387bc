// The box that's picked, and the changes that are made to the diagram.
import widgets/toasts
import ../rules/drawing
import ../rules/kinds { Kind }
import ../rules/layout { Point }
import ../rules/links { Id, Outlet, Refusal }
import ../rules/sheet { Sheet }
import ./book
import ./paper

const notice_time = 8s

// The sheet's key, and a box on that sheet.
var picked: (Text, Id)? = none

// The boxes of a loop that was just refused, which are marked for a moment.
pub var refused_loop = List<Id>()

// A pick lapses when its box is removed or its sheet is put away.
pub live selected: Id? = match @picked {
  some((key, id)) if key == book.open_key and book.sheet.stations.has(id) => id
  else => none
}

pub fn select(id: Id) {
  @picked = (book.open_key, id)
  Window.scroll_into_view("box-{id}")
}

pub fn deselect() { @picked = none }

pub fn add(kind: Kind) {
  point = paper.point_in_view() else return
  add_by(sheet => drawing.add_near(edit sheet, kind.usual_process(), kind.label, point))
}

// A product or a loss is named for what's poured into it.
pub fn add_after(outlet: Outlet, kind: Kind, point: Point?) {
  substance = book.worked.substances.get(outlet) else return
  name: Text = match kind {
    :product => substance.label
    :loss => "{substance.label} lost"
    else => kind.label
  }

  add_by(sheet => drawing.add_after(edit sheet, outlet, kind, name, point))
}

pub fn split_line(outlet: Outlet) { add_by(sheet => drawing.split_line(edit sheet, outlet)) }

// Runs a change that adds a box, and then turns to that box.
fn add_by(add_box: fn(edit Sheet) -> Id) {
  var id = 0
  book.change(sheet => id = add_box(edit sheet))
  select(id)
  Window.focus("box-{id}")
}

pub fn remove_selected() {
  id = @selected else return
  toasts.show("Removed {book.worked.name(id)}. Undo brings it back, with its lines and weights.")
  book.change(sheet => sheet.remove(id))
}

pub fn link(outlet: Outlet, to: Id) {
  before = book.sheet.links.targets.get(outlet)
  var refusal: Refusal? = none
  book.change(sheet => refusal = sheet.link(outlet, to))
  match refusal {
    some(:makes_loop(route)) => refuse_loop(route)
    some(:missing) => toasts.show("That box is no longer on the sheet.", kind: :warning)
    none => if before is some(from) and from != to { explain_move(outlet, from, to) }
  }
}

pub fn unlink(outlet: Outlet) { book.change(sheet => sheet.unlink(outlet)) }

fn explain_move(outlet: Outlet, from: Id, to: Id) {
  make = book.worked
  moved = "{make.line_label(outlet)} now goes to {make.name(to)} instead of {make.name(from)}."
  toasts.show(
    "{moved} It can’t be used twice, so split the line to feed both.",
    duration: notice_time,
  )
}

action refuse_loop(route: List<Id>) {
  restart if running

  circle = (route + route[..1]).map(id => book.worked.name(id)).join(" → ")
  toasts.show(
    "That would make a loop: {circle}. Nothing was changed.",
    kind: :error,
    duration: notice_time,
  )
  @refused_loop = route
  await sleep(notice_time / 2)
  @refused_loop = []
}

// The arrow keys move a box that has the focus.
pub fn nudge(id: Id, key: KeyEvent) {
  (across, down) = match key.key {
    "ArrowLeft" => (-1, 0)
    "ArrowRight" => (1, 0)
    "ArrowUp" => (0, -1)
    "ArrowDown" => (0, 1)
    else => return
  }

  key.prevent_default()
  from = book.sheet.stations.get(id)?.spot else return
  to = Point { x: from.x + across * layout.grid, y: from.y + down * layout.grid }
  book.change(sheet => sheet.move(id, layout.snapped(to)), gesture: "nudge {id}")
}
