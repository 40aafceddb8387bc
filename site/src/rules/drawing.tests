import time
import ./fixtures { empty_sheet, first, make_of, second }
import ./ledger { Ledger }
import ./recipes { Recipe }

fn is_roomy(sheet: Sheet) -> Bool {
  areas = sheet.stations.values().map(layout.area_of)
  areas.all(area => areas.count(other => other.crowds(area)) == 1)
}

test "boxes that are added at one point get their own names and places" {
  var sheet = empty_sheet()
  for _ in 0..12 {
    _ = add_near(edit sheet, Kind.vat.usual_process(), "Vat", Point { x: 400, y: 100 })
  }

  expect sheet.stations.values()[..3].map(station => station.name) == ["Vat", "Vat 2", "Vat 3"]
  expect (sheet.stations[0].spot.x, sheet.stations[0].spot.y) == (230, 100)
  expect is_roomy(sheet)
}

test "any line can be split, and what's left goes on to the same box" {
  var sheet = Recipe.tomme.sheet(time.date(Moment.epoch()))
  outlet = sheet.links.targets.keys()[each(0..sheet.links.targets.size)]
  destination = sheet.links.targets[outlet]
  split = split_line(edit sheet, outlet)
  expect sheet.links.targets.get(outlet) == split
  expect sheet.links.targets.get(first(split)) is none
  expect sheet.links.targets.get(second(split)) == destination
  expect is_roomy(sheet)
}

test "pouring any line into a new box of any kind leaves Total in as it was" {
  before = make_of(Recipe.all[each(0..Recipe.all.size)].sheet(time.date(Moment.epoch())))
  kind = Kind.all[each(0..Kind.all.size)]
  for line in before.plan.flow.lines {
    var sheet = copy before.sheet
    id = add_after(edit sheet, line.outlet, kind, kind.label, none)
    expect sheet.stations[id].kind() == kind
    expect Ledger.of(make_of(sheet)).incoming == Ledger.of(before).incoming
  }
}
