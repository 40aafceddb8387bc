// How the paper lies in the window, and what the width of its lines stands for.
import page
import ../rules/layout { Point }
import ./book

// About how much of the window's height the bars above the paper take up.
const bars_height = 170

pub table Measure | label: Str {
  weight          | "Weight"
  fat             | "Fat"
  protein         | "Protein"
}

pub var measure = Measure.weight

// A sheet's key, and the scale that it has been shrunk to.
var shrunk: (Text, F64)? = none

pub live is_fitted = @shrunk is some((key, _)) and key == book.open_key
pub live scale = if @is_fitted and @shrunk is some((_, factor)) { factor } else { 1.0 }

pub fn follow(chosen: Measure) { @measure = chosen }

// Shrinks the diagram until it's all in the window, or brings it back to full size.
pub fn toggle_fit() {
  frame = page.rect("#frame") else return
  corner = layout.extent(book.sheet)
  across = frame.width / F64(corner.x + layout.margin)
  down = F64(Window.size().1 - bars_height) / F64(corner.y + layout.margin)
  @shrunk = if @is_fitted { none } else { (book.open_key, min(across, down).clamp(0.2, 1.0)) }
}

// In a narrow window, this brings the head of the diagram to the middle.
pub fn show_first_box() {
  frame = page.rect("#frame") else return
  first = book.sheet.links.order.first() else return
  area = layout.area_of(book.sheet.stations[first])
  middle = F64(area.left + area.width / 2) * @scale
  Window.scroll("frame", whole(middle - frame.width / 2.0), 0)
}

// The point of the paper that's at this place in the window.
pub fn point_at(client_x: F64, client_y: F64) -> Point? {
  paper = try page.rect("#paper")
  Point { x: whole((client_x - paper.x) / @scale), y: whole((client_y - paper.y) / @scale) }
}

// A point of the paper that's well in view, for a new box to go near.
pub fn point_in_view() -> Point? {
  frame = try page.rect("#frame")
  point_at(frame.x + frame.width / 2.0, max(frame.y, F64(bars_height)))
}

fn whole(pixels: F64) -> Int { pixels.round().to_int() else 0 }
