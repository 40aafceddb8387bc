// Where things are on the paper, in pixels. A box has a tag hanging under each of its outlets, and
// a line runs from the box, through that tag, to the top of the next box.
import ./links { Id, Outlet }
import ./process { Process, Side }
import ./sheet { Sheet, Spot, Station, paper_limit }

pub const box_height = 60
pub const tag_top = 70
pub const tag_width = 160
pub const tag_height = 62
pub const row_pitch = 190
pub const margin = 20
pub const grid = 10

pub data Point { x: Int, y: Int }

// The room that a box and its tags take up.
pub data Area { left: Int, top: Int, width: Int, height: Int }

pub fn Area.right(self) -> Int { @left + @width }
pub fn Area.bottom(self) -> Int { @top + @height }

fn Area.has(self, point: Point) -> Bool {
  @left <= point.x <= @right() and @top <= point.y <= @bottom()
}

pub fn Area.crowds(self, other: Area) -> Bool {
  @left < other.right() + margin
    and other.left < @right() + margin
    and @top < other.bottom() + margin
    and other.top < @bottom() + margin
}

pub fn width_of(process: Process) -> Int {
  if process.has_outlet(:second) { 2 * tag_width + margin } else { tag_width }
}

pub fn area_of(station: Station) -> Area {
  height = if station.process.has_outlet(:first) { tag_top + tag_height } else { box_height }
  Area { left: station.spot.x, top: station.spot.y, width: width_of(station.process), height }
}

// The nearest point of the grid that's on the paper.
pub fn snapped(point: Point) -> Spot { Spot { x: on_grid(point.x), y: on_grid(point.y) } }

fn on_grid(pixels: Int) -> sheet.Pixels {
  ((pixels + grid / 2) / grid * grid).clamp(margin, paper_limit)
}

// How far a tag is from the left edge of its box.
pub fn tag_left(side: Side) -> Int { Int(side) * (tag_width + margin) }

// The middle of the bottom of an outlet's tag.
pub fn spout(sheet: Sheet, outlet: Outlet) -> Point {
  area = area_of(sheet.stations[outlet.station])
  Point { x: area.left + tag_left(outlet.side) + tag_width / 2, y: area.bottom() }
}

// Where a line ends. The lines into a box are spread along its top, so that they don't cross.
pub fn inlet(sheet: Sheet, outlet: Outlet) -> Point? {
  to = try sheet.links.targets.get(outlet)
  arriving = sheet.links.outlets_to(to).sorted_by(other => spout(sheet, other).x)
  place = try arriving.find(outlet)
  area = area_of(sheet.stations[to])
  Point { x: area.left + area.width * (2 * place + 1) / (2 * arriving.size), y: area.top }
}

// Where boxes overlap, the newest is on top.
pub fn station_at(sheet: Sheet, point: Point) -> Id? {
  sheet.stations.keys().last_where(id => area_of(sheet.stations[id]).has(point))
}

// The bottom right corner of all the boxes.
pub fn extent(sheet: Sheet) -> Point {
  areas = sheet.stations.values().map(area_of)
  Point { x: areas.map(Area.right).max() else 0, y: areas.map(Area.bottom).max() else 0 }
}
