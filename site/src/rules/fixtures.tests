// Small sheets with round numbers, which the tests can check by hand.
import time
import ./flow { Flow }
import ./kinds { Kind }
import ./links { Id, Outlet }
import ./make { Make }
import ./plan { Plan }
import ./process { Curdling, Process, Skimming, Supply }
import ./recipes { Recipe }
import ./search
import ./sheet { Sheet, Spot, Station }
import ./units { Hundredths, Kilograms, Ratio }

pub fn empty_sheet() -> Sheet { Sheet("Test", time.date(Moment.epoch())) }

pub fn plan_of(sheet: Sheet) -> Plan { Plan.of(sheet, search.propose(sheet)) }
pub fn make_of(sheet: Sheet) -> Make { Make.of(sheet, search.propose(sheet)) }

pub fn first(station: Id) -> Outlet { Outlet { station, side: :first } }
pub fn second(station: Id) -> Outlet { Outlet { station, side: :second } }

// The weight on a line, as it's shown.
pub fn weight_of(followed: Flow, outlet: Outlet) -> Hundredths {
  units.kilograms(followed.stream_from(outlet).weight())
}

// In the order that they were drawn.
pub fn vats_of(sheet: Sheet) -> List<Id> {
  sheet.stations.keys().filter(id => sheet.stations[id].kind() == :vat)
}

// Adds a box that these outlets pour into.
pub fn put(edit sheet: Sheet, process: Process, from: [Outlet] = []) -> ignorable Id {
  id = sheet.add(Station { name: Kind.of(process).label, process, spot: Spot { x: 0, y: 0 } })
  for outlet in from { expect sheet.link(outlet, id) is none }
  id
}

pub fn tank_of(weight: Kilograms) -> Process { :tank(Supply { weight, fat: 4, protein: 3 }) }

pub fn vat_for(target: Ratio?) -> Process {
  :vat(Curdling { fat_recovery: 90, protein_recovery: 75, moisture: 50, loss: 0 }, target)
}

pub const perfect_separator =
  Process.separator(Skimming { richness: 40, fat_recovery: 100, loss: 0 })

// The boxes of `skimming_sheet`.
pub const tank = 0
pub const split = 1
pub const separator = 2
pub const vat = 3
pub const churn = 4

// Part of 1,000 kg of milk is skimmed. The cream is churned, and all the rest goes into the vat.
pub fn skimming_sheet(target: Ratio?) -> Sheet {
  var sheet = empty_sheet()
  put(edit sheet, tank_of(1000))
  put(edit sheet, :split(:for_target), from: [first(tank)])
  put(edit sheet, perfect_separator, from: [first(split)])
  put(edit sheet, vat_for(target), from: [second(split), second(separator)])
  put(edit sheet, :churn(Skimming { richness: 80, fat_recovery: 100, loss: 0 }), from: [
    first(separator),
  ])
  sheet
}

// All of the milk is separated. Each vat draws some cream and some skim, and the last has the rest.
pub fn vats_in_a_row(targets: [Ratio]) -> Sheet {
  var sheet = empty_sheet()
  put(edit sheet, tank_of(1000))
  skimmer = put(edit sheet, perfect_separator, from: [first(tank)])
  var left = [first(skimmer), second(skimmer)]
  for wanted in targets[..targets.size - 1] {
    cream = put(edit sheet, :split(:for_target), from: [left[0]])
    skim = put(edit sheet, :split(:for_target), from: [left[1]])
    put(edit sheet, vat_for(wanted), from: [first(cream), first(skim)])
    left = [second(cream), second(skim)]
  }

  put(edit sheet, vat_for(targets.last()), from: left)
  sheet
}

// All of the tomme's milk is separated. A split named Batch draws a weight for the vat from what
// two free ones give it of the cream and the skim milk.
pub fn batch_sheet(weight: Kilograms) -> Sheet {
  var sheet = empty_sheet()
  put(edit sheet, :tank(Supply { weight: 600, fat: 4.2, protein: 3.35 }))
  skimmer = put(edit sheet, Kind.separator.usual_process(), from: [first(tank)])
  cream = put(edit sheet, :split(:for_target), from: [first(skimmer)])
  skim = put(edit sheet, :split(:for_target), from: [second(skimmer)])
  batch = put(edit sheet, :split(:weight(weight)), from: [first(cream), first(skim)])
  sheet.rename(batch, "Batch")
  put(edit sheet, vat_for(1), from: [first(batch)])
  sheet
}

// A day of January 2027, or of a later month once those run out.
pub fn day(number: Int) -> time.Date {
  time.Date.of(2026, 12, 31)?.plus_days(number) else panic("that's off the calendar")
}

// The one box that has this name.
pub fn named(sheet: Sheet, name: Str) -> Id {
  [id] = sheet.stations.keys().filter(id => sheet.stations[id].name == name)
    else panic("there isn't just one {name}")
  id
}

// A tomme sheet on which these boxes' first lines were weighed.
pub fn tomme_on(number: Int, weights: [(Str, Kilograms)] = []) -> Sheet {
  var sheet = Recipe.tomme.sheet(day(number))
  for (name, weight) in weights { sheet.weigh(first(named(sheet, name)), weight) }
  sheet
}
