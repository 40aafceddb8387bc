// What a cheesemaker would call the stuff on each line.
import ./flow { Flow }
import ./kinds { Kind }
import ./links { Outlet }
import ./process { Side }
import ./sheet { Sheet }

pub table Substance | label: Str {
  milk              | "Milk"
  skim              | "Skim milk"
  cream             | "Cream"
  curd              | "Curd"
  cheese            | "Cheese"
  whey              | "Whey"
  ricotta           | "Ricotta"
  spent_whey        | "Spent whey"
  butter            | "Butter"
  buttermilk        | "Buttermilk"
  blend             | "Blend"
}

table made_by(kind: Kind, side: Side, input: Substance) -> Substance {
  :separator | :first  | _               => :cream
  :separator | :second | :milk or :cream => :skim
  :vat       | :first  | _               => :curd
  :vat       | :second | _               => :whey
  :kettle    | :first  | _               => :ricotta
  :kettle    | :second | _               => :spent_whey
  :churn     | :first  | _               => :butter
  :churn     | :second | _               => :buttermilk
  :cave      | _       | :curd           => :cheese
  _          | _       | _               => input
}

// Cream, skim and whole milk are still milk when they're poured together.
fn mixed(poured: [Substance]) -> Substance {
  if poured.first() is some(first) and poured.all(other => other == first) { return first }
  if poured.all(substance => substance is :milk | :skim | :cream) { :milk } else { :blend }
}

pub fn on_lines(sheet: Sheet, flow: Flow) -> Map<Outlet, Substance> {
  var found = Map<Outlet, Substance>()
  for line in flow.lines {
    id = line.outlet.station
    found[line.outlet] =
      made_by(sheet.stations[id].kind(), line.outlet.side, inside(id, flow, found))
  }

  found
}

pub fn inside(id: links.Id, flow: Flow, substances: Map<Outlet, Substance>) -> Substance {
  var poured = flow.lines_to(id).map(line => substances[line.outlet])
  if flow.step(id) is some(step) and not step.supplied.is_empty() { poured.push(:milk) }
  mixed(poured)
}

expect mixed([:whey, :whey]) == :whey and mixed([:skim, :cream]) == :milk
expect mixed([:whey, :milk]) == :blend
expect made_by(:separator, :second, :whey) == :whey
