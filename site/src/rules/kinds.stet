// The kinds of box that can be put on a sheet, and the rates that a new one starts with.
import ./process { Curdling, Process, Skimming, Supply }

// `loss_name` is what the sheet calls the part that this equipment loses by itself.
pub table Kind | label: Str    | loss_name: Str? {
  tank         | "Tank"        | none
  split        | "Split"       | none
  separator    | "Separator"   | "Bowl sludge"
  vat          | "Vat"         | "Fines and spills"
  kettle       | "Whey kettle" | "Steam"
  churn        | "Churn"       | "Rinsings"
  cave         | "Cave"        | "Drying"
  product      | "Product"     | none
  loss         | "Loss"        | none
}

pub fn Kind.of(process: Process) -> Kind {
  match process {
    :tank(_) => :tank
    :split(_) => :split
    :separator(_) => :separator
    :vat(_, _) => :vat
    :kettle(_) => :kettle
    :churn(_) => :churn
    :cave(_) => :cave
    :product => :product
    :loss => :loss
  }
}

pub fn Kind.usual_process(self) -> Process {
  claim Kind.of(result) == self

  match self {
    :tank => :tank(Supply { weight: 100, fat: 4, protein: 3.3 })
    :split => :split(:for_target)
    :separator => :separator(Skimming { richness: 40, fat_recovery: 98.5, loss: 0.2 })
    :vat => :vat(Curdling { fat_recovery: 91, protein_recovery: 76, moisture: 44, loss: 0.5 }, none)
    :kettle => :kettle(Curdling { fat_recovery: 85, protein_recovery: 50, moisture: 75, loss: 2 })
    :churn => :churn(Skimming { richness: 82, fat_recovery: 99, loss: 1 })
    :cave => :cave(8)
    :product => :product
    :loss => :loss
  }
}
