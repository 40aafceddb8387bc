// The kinds of box that can be put on a sheet, and the rates that a new one starts with.
import ./process { Curdling, Opening, Process, Skimming, Supply }
import ./stream { Stream }

// `loss_name` is what the sheet calls the part that this equipment loses by itself.
pub table Kind | label: Str    | loss_name: Str?    | purpose: Str {
  tank         | "Tank"        | none               | "Holds milk, and whatever is poured in with it."
  split        | "Split"       | none               | "Divides one stream between two lines."
  separator    | "Separator"   | "Bowl sludge"      | "Spins the cream out of milk or whey."
  vat          | "Vat"         | "Fines and spills" | "Sets milk into curd and whey."
  kettle       | "Whey kettle" | "Steam"            | "Heats whey until the ricotta rises."
  churn        | "Churn"       | "Rinsings"         | "Beats cream into butter and buttermilk."
  cave         | "Cave"        | "Drying"           | "Ripens curd into cheese, which loses water."
  product      | "Product"     | none               | "Ends a line as something to sell or keep."
  loss         | "Loss"        | none               | "Ends a line as a named loss."
}

pub fn Kind.of(process: Process) -> Kind {
  match process {
    :tank(_) => :tank
    :split(_) => :split
    :separator(_) => :separator
    :vat(_, _) => :vat
    :kettle(_) => :kettle
    :churn(_) => :churn
    :cave(_) => :cave
    :product => :product
    :loss => :loss
  }
}

// Whether the box's first line is a yield, which is cream, curd, ricotta or butter.
pub fn Kind.has_yield(self) -> Bool { self is :separator | :vat | :kettle | :churn }

pub fn Kind.usual_process(self) -> Process {
  claim Kind.of(result) == self

  match self {
    :tank => :tank(Supply { weight: 100, fat: 4, protein: 3.3 })
    :split => :split(:for_target)
    :separator => :separator(Skimming { richness: 40, fat_recovery: 98.5, loss: 0.2 })
    :vat => :vat(Curdling { fat_recovery: 91, protein_recovery: 76, moisture: 44, loss: 0.5 }, none)
    :kettle => :kettle(Curdling { fat_recovery: 85, protein_recovery: 50, moisture: 75, loss: 2 })
    :churn => :churn(Skimming { richness: 82, fat_recovery: 99, loss: 1 })
    :cave => :cave(8)
    :product => :product
    :loss => :loss
  }
}

// A box that's made for a line to pour into has no milk of its own.
pub fn Kind.empty_process(self) -> Process {
  claim Kind.of(result) == self and result.supply() == Stream {}

  match @usual_process() {
    :tank(supply) => :tank(Supply { ..supply, weight: 0 })
    other => other
  }
}

// A loss box goes by its own name, and any other box that loses something has a name for the cause.
pub proof fn every_loss_is_named(process: Process, input: Stream, opening: Opening) {
  claim if process.run(input, opening).lost != Stream {} {
    process is :loss or Kind.of(process).loss_name is not none
  }
}
