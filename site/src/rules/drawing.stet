// Putting new boxes on a sheet, each with a name of its own and room around it.
import ./kinds { Kind }
import ./layout { Area, Point, margin, row_pitch }
import ./links { Id, Outlet }
import ./process { Process }
import ./sheet { Sheet, Station }
import ./stream { Part }

const search_step = 30
const search_reach = 15

// A new box widens the paper beyond this only if it's asked for out there.
const usual_paper_width = 920

// Adds a box with the middle of its top edge as near to `point` as there's room for.
pub fn add_near(edit sheet: Sheet, process: Process, name: Str, point: Point) -> Id {
  claim identical(sheet.weighed, old sheet.weighed) and identical(sheet.filled, old sheet.filled)
  claim identical(sheet.links.targets, old sheet.links.targets)
  claim not (old sheet.stations).has(result) and sheet.keeps_other_boxes(old sheet, result)
  claim sheet.stations.get(result)?.process == process

  spot = layout.snapped(Point { x: point.x - layout.width_of(process) / 2, y: point.y })
  station = Station { name: unused_name(sheet, name), process, spot }
  room = free_room(sheet, layout.area_of(station))
  sheet.add(Station { ..station, spot: layout.snapped(Point { x: room.left, y: room.top }) })
}

// Adds a box for an outlet to pour into. Without a `point`, it goes under that outlet.
pub fn add_after(edit sheet: Sheet, outlet: Outlet, kind: Kind, name: Str, point: Point?) -> Id {
  claim identical(sheet.weighed, old sheet.weighed) and identical(sheet.filled, old sheet.filled)
  claim sheet.links.targets.get(outlet) == result
    and sheet.links.keeps_other_lines(old sheet.links, outlet)
  claim not (old sheet.stations).has(result) and sheet.keeps_other_boxes(old sheet, result)
  claim has_same_milk(old sheet, sheet)

  id = add_near(edit sheet, kind.empty_process(), name, point else below(sheet, outlet))
  link_new(edit sheet, outlet, id)
  id
}

// Puts a split into a line. What it doesn't draw off goes on to wherever the line went.
pub fn split_line(edit sheet: Sheet, outlet: Outlet) -> Id {
  claim identical(sheet.weighed, old sheet.weighed) and identical(sheet.filled, old sheet.filled)
  claim every from: Outlet {
    sheet.links.targets.get(from)
      == if from == outlet {
        some(result)
      } else if from.station == result and from.side == :second {
        (old sheet.links.targets).get(outlet)
      } else {
        (old sheet.links.targets).get(from)
      }
  }

  claim are_only_moved(old sheet, sheet) and has_same_milk(old sheet, sheet)

  destination = sheet.links.targets.get(outlet)
  if destination is not none { open_row(edit sheet, layout.spout(sheet, outlet).y) }
  id = add_after(edit sheet, outlet, :split, Kind.split.label, none)
  if destination is some(to) {
    link_new(edit sheet, Outlet { station: id, side: :second }, to)
  }

  id
}

// Every box that was there still has its name and its settings.
spec fn are_only_moved(before: Sheet, after: Sheet) -> Bool {
  every id, station in before.stations {
    after.stations.get(id) is some(now)
      and now.name == station.name
      and now.process == station.process
  }
}

// No box, old or new, brings any more or less milk to the sheet than it did.
spec fn has_same_milk(before: Sheet, after: Sheet) -> Bool {
  every id: Id {
    every part: Part { after.supply_at(id, part) == before.supply_at(id, part) }
  }
}

fn link_new(edit sheet: Sheet, outlet: Outlet, to: Id) {
  if sheet.link(outlet, to) is not none { panic("a new box can't be part of a loop") }
}

fn below(sheet: Sheet, outlet: Outlet) -> Point {
  Point { x: layout.spout(sheet, outlet).x, y: sheet.stations[outlet.station].spot.y + row_pitch }
}

// Moves every box that's lower than `top` down by a row.
fn open_row(edit sheet: Sheet, top: Int) {
  for id, station in copy sheet.stations {
    invariant are_only_moved(old sheet, sheet)

    if station.spot.y < top { continue }
    sheet.move(id, layout.snapped(Point { x: station.spot.x, y: station.spot.y + row_pitch }))
  }
}

fn unused_name(sheet: Sheet, base: Str) -> Text {
  var name: Text = base, number = 1
  while sheet.stations.any((_, station) => station.name == name) {
    number += 1
    name = "{base} {number}"
  }

  name
}

// If there's no room nearby, there always is below the last box.
fn free_room(sheet: Sheet, wanted: Area) -> Area {
  taken = sheet.stations.values().map(layout.area_of)
  right_edge = max(usual_paper_width, wanted.right())
  nearest = around(wanted)
    .filter(area => area.left >= margin and area.top >= margin and area.right() <= right_edge)
    .filter(area => not taken.any(other => other.crowds(area)))
    .min_by(area => (area.left - wanted.left).pow(2) + (area.top - wanted.top).pow(2))
  nearest else Area { ..wanted, top: layout.extent(sheet).y + 3 * margin }
}

// Milk runs down the page, so none of these is higher than the place that's wanted.
fn around(wanted: Area) -> List<Area> {
  var areas = List<Area>()
  for down in 0..=search_reach {
    for across in -search_reach..=search_reach {
      areas.push(Area {
        ..wanted,
        left: wanted.left + across * search_step,
        top: wanted.top + down * search_step,
      })
    }
  }

  areas
}
