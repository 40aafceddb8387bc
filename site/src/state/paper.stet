// How the paper lies in the window.
import page
import ../rules/layout { Point }

// The point of the paper that's at this place in the window.
pub fn point_at(client_x: F64, client_y: F64) -> Point? {
  paper = try page.rect("#paper")
  Point { x: whole(client_x - paper.x), y: whole(client_y - paper.y) }
}

// A point of the paper that's well in view, for a new box to go near.
pub fn point_in_view() -> Point? {
  frame = try page.rect("#frame")
  point_at(frame.x + frame.width / 2.0, max(frame.y, F64(Window.size().1) / 6.0))
}

fn whole(pixels: F64) -> Int { pixels.round().to_int() else 0 }
