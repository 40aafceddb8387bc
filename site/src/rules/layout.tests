import ./fixtures { first, second, separator, skimming_sheet, split, vat }

test "a spot snaps to the grid, and stays on the paper" {
  expect snapped(Point { x: 134, y: 135 }) == Spot { x: 130, y: 140 }
  expect snapped(Point { x: -300, y: 9_000_000 }) == Spot { x: 20, y: paper_limit }
}

test "two lines enter a box in the order that they come from" {
  var sheet = skimming_sheet(none)
  sheet.move(vat, Spot { x: 100, y: 600 })
  sheet.move(split, Spot { x: 500, y: 200 })
  expect spout(sheet, second(split)) == Point { x: 760, y: 332 }
  expect inlet(sheet, second(separator)) == Point { x: 185, y: 600 }
  expect inlet(sheet, second(split)) == Point { x: 355, y: 600 }
  expect inlet(sheet, first(vat)) is none
  expect station_at(sheet, Point { x: 430, y: 720 }) == vat
  expect station_at(sheet, Point { x: 450, y: 720 }) is none
}
