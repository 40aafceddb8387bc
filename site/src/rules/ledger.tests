import ./fixtures { churn, empty_sheet, first, make_of, put, second, skimming_sheet, tank_of, vat }
import ./links { Outlet }
import ./process { Process, Side }
import ./units { Kilograms }

test "every product and loss has a name, even on a line that goes nowhere" {
  var sheet = skimming_sheet(none)
  put(edit sheet, :product, from: [first(churn)])
  put(edit sheet, :cave(10), from: [first(vat)])
  put(edit sheet, :loss, from: [second(vat), second(churn)])
  lines = entries(make_of(sheet))
    .map(it => "{it.role.name}: {it.name} {units.kilograms(it.stream.weight())}")
  expect lines == [
    "supply: Tank 1000.00",
    "product: Product 25.00",
    "standing: Cheese from Cave 78.08",
    "loss: Drying at Cave 8.68",
    "loss: Loss 888.24",
  ]
}

type Pick = Int where 0 <= it < 12

type Edit =
  | add(Process, Pick, Side)
  | link(Pick, Side, Pick)
  | weigh(Pick, Side, Kilograms)
  | remove(Pick)

test "the accounts balance however a sheet is edited" (edits: [Edit; 12]) {
  var sheet = skimming_sheet(1)
  for change in edits {
    match change {
      :add(process, station, side) => {
        added = put(edit sheet, process)
        _ = sheet.link(Outlet { station, side }, added)
      }
      :link(station, side, to) => _ = sheet.link(Outlet { station, side }, to)
      :weigh(station, side, weight) => sheet.weigh(Outlet { station, side }, weight)
      :remove(id) => sheet.remove(id)
    }
  }

  make = make_of(sheet)
  listed = Ledger.of(make)
  expect listed.incoming.total == make.sheet.all_milk()
  expect listed.outgoing.total == make.sheet.all_milk()
  expect make.review.readings.size == sheet.weighed.size
}
