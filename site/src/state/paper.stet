// How the paper lies in the window, and what the width of its lines stands for.
import page
import ../rules/layout { Point }
import ./book

// About how much of the window's height the bars above the paper take up.
const bars_height = 170

pub table Measure | label: Str {
  weight          | "Weight"
  fat             | "Fat"
  protein         | "Protein"
}

pub var measure = Measure.weight

// How one sheet has been shrunk, and moved over to the middle of its frame.
data Fit { sheet_key: Text, scale: F64, indent: F64 }

var latest_fit: Fit? = none

live fit: Fit? = if @latest_fit?.sheet_key == book.open_key { @latest_fit } else { none }
pub live is_fitted = @fit is not none
pub live scale = @fit?.scale else 1.0
pub live indent = @fit?.indent else 0.0

pub fn follow(chosen: Measure) { @measure = chosen }

// Shrinks the diagram until it's all in the window, or brings it back to full size.
pub fn toggle_fit() {
  @latest_fit = if @is_fitted { none } else { fit_to_window() }
  Window.scroll_to("frame")
}

fn fit_to_window() -> Fit? {
  frame = try page.rect("#frame")
  corner = layout.extent(book.sheet)
  (width, height) = (F64(corner.x + layout.margin), F64(corner.y + layout.margin))
  factor = min(frame.width / width, F64(Window.size().1 - bars_height) / height).clamp(0.2, 1.0)
  Fit {
    sheet_key: book.open_key,
    scale: factor,
    indent: max(0.0, frame.width - width * factor) / 2.0,
  }
}

// In a narrow window, this brings the first tank to the middle, or the first box if there's none.
pub fn show_first_tank() {
  frame = page.rect("#frame") else return
  boxes = book.sheet.stations.values()
  first = boxes.first_where(it => it.kind() == :tank) else boxes.first() else return
  area = layout.area_of(first)
  middle = F64(area.left + area.width / 2) * @scale
  Window.scroll("frame", whole(middle - frame.width / 2.0), 0)
}

// The point of the paper that's at this place in the window.
pub fn point_at(client_x: F64, client_y: F64) -> Point? {
  paper = try page.rect("#paper")
  Point {
    x: whole((client_x - paper.x - @indent) / @scale),
    y: whole((client_y - paper.y) / @scale),
  }
}

// A point of the paper that's well in view, for a new box to go near.
pub fn point_in_view() -> Point? {
  frame = try page.rect("#frame")
  point_at(frame.x + frame.width / 2.0, max(frame.y, F64(bars_height)))
}

fn whole(pixels: F64) -> Int { pixels.round().to_int() else 0 }
