// The menu that asks where a line should go.
import widgets/floating { Anchor }
import ../rules/layout { Point }
import ../rules/links { Outlet }
import ./book

// `point` is where the line was let go, if it was dragged to an empty part of the paper.
pub data Question { outlet: Outlet, anchor: Anchor, point: Point? = none }

var asked: Question? = none

pub live question: Question? = match @asked {
  some(open) if book.sheet.has_outlet(open.outlet) => open
  else => none
}

pub fn ask(take opened: Question) { @asked = opened }

pub fn close() { @asked = none }
