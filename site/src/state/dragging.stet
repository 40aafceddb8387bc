// A box or a line that's in the hand. The sheet doesn't change until it's let go, so a drag that's
// interrupted leaves no trace.
import ../rules/layout { Point }
import ../rules/links { Id, Outlet }
import ../rules/sheet { Sheet }
import ./book
import ./paper
import ./pencil
import ./wiring { Question }

// A press that strays by no more than this many pixels is still a click.
const slack = 6

pub type Held = box(Id) | line(Outlet)

data Drag { held: Held, pointer: Int, start: Point, now: Point }

var pressed: Drag? = none

// This outlasts the drag, since the browser follows one with a click.
var has_moved = false

live drag: Drag? = if @has_moved { @pressed } else { none }

// The sheet, with a box that's being dragged shown where it would land.
pub live drawn = after_move(book.sheet, @drag)

// The line that's being dragged, and where its end is.
pub live loose_end: (Outlet, Point)? = match @drag {
  some(Drag { held: :line(outlet), now, .. }) if book.sheet.has_outlet(outlet) => (outlet, now)
  else => none
}

pub live box_under_line = if @loose_end is some((_, end)) {
  layout.station_at(book.sheet, end)
} else {
  none
}

pub fn grab(held: Held, event: PointerEvent) {
  if event.button != 0 { return }
  start = paper.point_at(event.client_x, event.client_y) else return
  @pressed = Drag { held, pointer: event.id, start, now: start }
  @has_moved = false
}

pub fn follow(event: PointerEvent) {
  now = paper.point_at(event.client_x, event.client_y) else return
  if edit @pressed is some(press) and press.pointer == event.id {
    press.now = now
    if (now.x - press.start.x).abs() + (now.y - press.start.y).abs() > slack { @has_moved = true }
  }
}

pub fn release(event: PointerEvent) {
  if @pressed?.pointer != event.id { return }
  if @loose_end is some((outlet, point)) {
    match @box_under_line {
      some(to) => pencil.link(outlet, to)
      none => wiring.ask(Question { outlet, anchor: :point(event.client_x, event.client_y), point })
    }
  } else {
    moved = copy @drawn
    book.change(sheet => sheet = copy moved)
  }

  cancel()
}

pub fn cancel() { @pressed = none }

// A click from the keyboard has a count of 0.
pub fn is_plain_click(event: PointerEvent) -> Bool { event.click_count == 0 or not @has_moved }

fn after_move(sheet: Sheet, dragged: Drag?) -> Sheet {
  some(Drag { held: :box(id), start, now, .. }) = dragged else return sheet
  spot = sheet.stations.get(id)?.spot else return sheet
  var moved = copy sheet
  moved.move(id, layout.snapped(Point { x: spot.x + now.x - start.x, y: spot.y + now.y - start.y }))
  moved
}
