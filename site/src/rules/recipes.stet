// Sheets to start from. Their rates are typical of a small dairy, and are meant to be adjusted.
import time
import ./kinds { Kind }
import ./layout
import ./links { Id, Outlet }
import ./process { Curdling, Moisture, Process, Skimming, Supply }
import ./sheet { Pixels, Sheet, Spot, Station }
import ./stream { Content }
import ./units { Kilograms, Percent, Ratio }

pub table Recipe | title: Str                  | summary: Str {
  tomme          | "Tomme, butter and ricotta" | "Skim just enough milk, and churn the cream."
  two_vats       | "Brie and a lean wheel"     | "One vat’s cream is poured into the other."
  grana          | "Grana and whey butter"     | "Two milkings, and a second skimming for the whey."
  kitchen        | "Kitchen feta"              | "One pot of goat’s milk, and ricotta after."
  blank          | "Blank sheet"               | "Draw your own."
}

pub fn Recipe.sheet(self, day: time.Date) -> Sheet {
  var sheet = Sheet(@title, day)
  match self {
    :tomme => draw_tomme(edit sheet)
    :two_vats => draw_two_vats(edit sheet)
    :grana => draw_grana(edit sheet)
    :kitchen => draw_kitchen(edit sheet)
    :blank => {}
  }

  sheet
}

fn draw_tomme(edit sheet: Sheet) {
  tank = put(edit sheet, 0, 380, "Morning milk", tank_of(600, 4.2, 3.35), [])
  split = put(edit sheet, 1, 290, "Milk to skim", :split(:for_target), [first(tank)])
  separator = put(edit sheet, 2, 110, "Separator", usual(:separator), [first(split)])
  vat = put(edit sheet, 3, 470, "Tomme vat", vat_of(91, 46, 1), [second(split), second(separator)])
  cave = put(edit sheet, 4, 380, "Cave", :cave(8), [first(vat)])
  put(edit sheet, 5, 380, "Tomme", :product, [first(cave)])
  put_churn(edit sheet, 3, 20, [first(separator)])
  put_kettle(edit sheet, 4, 560, [second(vat)])
}

fn draw_two_vats(edit sheet: Sheet) {
  tank = put(edit sheet, 0, 110, "Morning milk", tank_of(900, 4.2, 3.35), [])
  divide = put(edit sheet, 1, 20, "Milk for brie", :split(:weight(250)), [first(tank)])
  split = put(edit sheet, 2, 380, "Milk to skim", :split(:for_target), [second(divide)])
  separator = put(edit sheet, 3, 240, "Separator", usual(:separator), [first(split)])
  cream = put(edit sheet, 4, 200, "Cream to pour back", :split(:for_target), [first(separator)])
  lean =
    put(edit sheet, 4, 560, "Wheel vat", vat_of(90, 40, 0.9), [second(split), second(separator)])
  brie = put(edit sheet, 5, 20, "Brie vat", vat_of(92, 52, 1.8), [first(divide), first(cream)])
  put(edit sheet, 6, 20, "Brie", :product, [first(brie)])
  put(edit sheet, 5, 560, "Lean wheel", :product, [first(lean)])
  put(edit sheet, 5, 380, "Table cream", :product, [second(cream)])
  put(edit sheet, 6, 200, "Brie whey", :loss, [second(brie)])
  put_kettle(edit sheet, 6, 560, [second(lean)])
}

fn draw_grana(edit sheet: Sheet) {
  whey_skimming = Skimming { richness: 30, fat_recovery: 88, loss: 0.2 }
  evening = put(edit sheet, 0, 200, "Evening milk", tank_of(520, 3.9, 3.4), [])
  morning = put(edit sheet, 0, 720, "Morning milk", tank_of(560, 3.7, 3.35), [])
  split = put(edit sheet, 1, 200, "Milk to skim", :split(:for_target), [first(evening)])
  separator = put(edit sheet, 2, 20, "Separator", usual(:separator), [first(split)])
  milk = [second(separator), second(split), first(morning)]
  vat = put(edit sheet, 3, 380, "Copper vat", vat_of(86, 38, 0.8), milk)
  whey = put(edit sheet, 4, 560, "Whey separator", :separator(whey_skimming), [second(vat)])
  cave = put(edit sheet, 4, 290, "Cave", :cave(10), [first(vat)])
  put(edit sheet, 5, 290, "Grana", :product, [first(cave)])
  put(edit sheet, 5, 740, "Pigs’ trough", :loss, [second(whey)])
  put_churn(edit sheet, 6, 200, [first(separator), first(whey)])
}

fn draw_kitchen(edit sheet: Sheet) {
  pail = put(edit sheet, 0, 290, "Goat’s milk", tank_of(12, 3.8, 3.1), [])
  pot = put(edit sheet, 1, 200, "Stock pot", vat_of(88, 56, none), [first(pail)])
  put(edit sheet, 2, 110, "Feta", :product, [first(pot)])
  put_kettle(edit sheet, 2, 380, [second(pot)])
}

fn put_churn(edit sheet: Sheet, row: Int, x: Pixels, from: [Outlet]) {
  churn = put(edit sheet, row, x, "Churn", usual(:churn), from)
  put(edit sheet, row + 1, x, "Butter", :product, [first(churn)])
  put(edit sheet, row + 1, x + layout.tag_left(:second), "Buttermilk", :product, [second(churn)])
}

fn put_kettle(edit sheet: Sheet, row: Int, x: Pixels, from: [Outlet]) {
  kettle = put(edit sheet, row, x, "Whey kettle", usual(:kettle), from)
  put(edit sheet, row + 1, x, "Ricotta", :product, [first(kettle)])
  put(edit sheet, row + 1, x + layout.tag_left(:second), "Pigs’ trough", :loss, [second(kettle)])
}

fn put(
  edit sheet: Sheet,
  row: Int,
  x: Pixels,
  name: Str,
  process: Process,
  from: [Outlet],
) -> ignorable Id {
  id = sheet.add(Station {
    name,
    process,
    spot: Spot { x, y: layout.margin + row * layout.row_pitch },
  })

  for outlet in from {
    if sheet.link(outlet, id) is not none { panic("a recipe links an outlet that isn't there") }
  }

  id
}

fn first(station: Id) -> Outlet { Outlet { station, side: :first } }
fn second(station: Id) -> Outlet { Outlet { station, side: :second } }
fn usual(kind: Kind) -> Process { kind.usual_process() }

fn tank_of(weight: Kilograms, fat: Content, protein: Content) -> Process {
  :tank(Supply { weight, fat, protein })
}

fn vat_of(fat_recovery: Percent, moisture: Moisture, target: Ratio?) -> Process {
  :vat(Curdling { fat_recovery, protein_recovery: 76, moisture, loss: 0.5 }, target)
}
