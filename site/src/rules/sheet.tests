import ./fixtures { churn, first, second, separator, skimming_sheet, tank, vat }

test "pouring cream back into its own tank is refused, and the sheet stays as it was" {
  var sheet = skimming_sheet(none)
  expect sheet.link(first(separator), tank) == Refusal.makes_loop([0, 1, 2])
  expect sheet == skimming_sheet(none)
}

test "an outlet that a box doesn't have can't be linked or weighed" {
  var sheet = skimming_sheet(none)
  expect sheet.link(second(tank), vat) == Refusal.missing
  sheet.weigh(second(tank), 5)
  expect sheet == skimming_sheet(none)
}

test "a box keeps its kind, and always has a name" {
  var sheet = skimming_sheet(none)
  sheet.adjust(vat, :product)
  sheet.rename(vat, "  ")
  expect sheet == skimming_sheet(none)
}

test "a weight stays when the box that it was poured into goes" {
  var sheet = skimming_sheet(none)
  sheet.weigh(first(separator), 48)
  sheet.weigh(first(churn), 23)
  sheet.remove(churn)
  expect sheet.weighed.keys() == [first(separator)]
}

test "a copy for another day has the same diagram and empty blanks" {
  var sheet = skimming_sheet(1.1)
  sheet.weigh(first(vat), 120)
  expect sheet.copy_for(sheet.day) == skimming_sheet(1.1)
  expect json.try_decode<Sheet>(json.encode(sheet)) == sheet
}

test "words, places and weights are no part of the workings, but settings and lines are" {
  var sheet = skimming_sheet(1)
  before = sheet.workings()
  (sheet.title, sheet.notes) = ("Tomme", "Slow to set")
  sheet.day = sheet.day.plus_days(1) else panic("there's a next day")
  sheet.rename(vat, "Copper vat")
  sheet.move(vat, Spot { x: 50, y: 50 })
  sheet.weigh(first(vat), 120)
  expect sheet.workings() == before and skimming_sheet(1.1).workings() != before
  sheet.unlink(first(separator))
  expect sheet.workings() != before
}

test "a figure goes only into an empty blank, and is no weight" {
  var sheet = skimming_sheet(none)
  sheet.weigh(first(vat), 80)
  for outlet in [first(vat), second(vat), second(tank)] { sheet.fill(outlet, 5) }
  sheet.fill(second(vat), 6)
  expect sheet.written(first(vat)) == 80 and sheet.written(second(vat)) == 5
  expect sheet.weighed.keys() == [first(vat)] and sheet.filled.keys() == [second(vat)]
}

test "a figure goes when it's typed over or rubbed out, and with its box" {
  var sheet = skimming_sheet(none)
  for id in [tank, separator, vat, churn] { sheet.fill(first(id), 5) }
  sheet.weigh(first(tank), 5)
  sheet.weigh(first(vat), none)
  sheet.remove(churn)
  expect sheet.weighed.keys() == [first(tank)] and sheet.filled.keys() == [first(separator)]
}

test "a figure is saved, but is in neither the workings nor a copy for another day" {
  var sheet = skimming_sheet(1.1)
  sheet.fill(first(vat), 120)
  expect json.try_decode<Sheet>(json.encode(sheet))?.filled.get(first(vat)) == 120
  expect sheet.workings() == skimming_sheet(1.1).workings()
  expect sheet.copy_for(sheet.day) == skimming_sheet(1.1)
}

test "a sheet that was saved before there were figures opens, with its weights" {
  saved = `{"title":"Test","day":"1970-01-01","notes":"","stations":[[0,{"name":"Tank","process":`
    + `{"tank":{"weight":10.00,"fat":4.00,"protein":3.00}},"spot":{"x":0,"y":0}}]],"links":`
    + `{"order":[0],"targets":[]},"weighed":[[{"station":0,"side":"first"},9.50]],"next_id":1}`
  var sheet = fixtures.empty_sheet()
  fixtures.put(edit sheet, fixtures.tank_of(10))
  sheet.weigh(first(tank), 9.5)
  expect json.try_decode<Sheet>(saved) == sheet
}
