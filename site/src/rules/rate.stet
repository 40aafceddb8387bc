// The one rate of a box that a weight can settle. That's the fat in the cream or butter, the
// moisture in the curd or ricotta, or a cave's drying.
import ./kinds { Kind }
import ./process { Curdling, Moisture, Process, Richness, Skimming }
import ./stream { Stream }
import ./units { Kilograms, Milligrams, Percent, kilograms }

pub fn of(process: Process) -> Percent? {
  match process {
    :separator(rates) | :churn(rates) => rates.richness
    :vat(rates, _) | :kettle(rates) => rates.moisture
    :cave(drying) => drying
    :tank(_) | :split(_) | :product | :loss => none
  }
}

// The box with that rate set. There's none if its field wouldn't accept it.
pub fn set(process: Process, rate: Percent) -> Process? {
  claim if result is some(changed) { of(changed) == rate and are_alike(changed, process) }
  claim (result is not none) == match process {
    :separator(_) | :churn(_) => rate >= 1
    :vat(_, _) | :kettle(_) => rate <= 95
    else => process is :cave(_)
  }

  match process {
    :separator(rates) => :separator(Skimming { ..rates, richness: try Richness.of(rate) })
    :churn(rates) => :churn(Skimming { ..rates, richness: try Richness.of(rate) })
    :vat(rates, target) => :vat(Curdling { ..rates, moisture: try Moisture.of(rate) }, target)
    :kettle(rates) => :kettle(Curdling { ..rates, moisture: try Moisture.of(rate) })
    :cave(_) => :cave(rate)
    :tank(_) | :split(_) | :product | :loss => none
  }
}

// Whether two boxes have the same kind, target, recoveries and loss.
pub spec fn are_alike(one: Process, other: Process) -> Bool {
  match (one, other) {
    (:separator(a), :separator(b)) | (:churn(a), :churn(b)) =>
      a.fat_recovery == b.fat_recovery and a.loss == b.loss
    (:vat(a, _), :vat(b, _)) | (:kettle(a), :kettle(b)) => a.fat_recovery == b.fat_recovery
      and a.protein_recovery == b.protein_recovery
      and a.loss == b.loss
      and one.target() == other.target()
    else => one is :cave(_) and other is :cave(_)
  }
}

// The rates that make the least and the most, of those that the box's field accepts.
table extremes(kind: Kind) -> (Percent, Percent)? {
  :separator or :churn => (100, 1)
  :vat or :kettle      => (0, 95)
  :cave                => (100, 0)
  else                 => none
}

fn made_at(process: Process, rate: Percent, reached: Stream) -> Milligrams {
  changed = set(process, rate) else panic("the field doesn't accept this rate")
  changed.run(reached, 0).from(:first).weight()
}

// The rate at which the box would have made this weight from what reached it. There's none if no
// rate would, or if they all would, as when nothing reached it.
pub fn own(process: Process, reached: Stream, weighed: Kilograms) -> Percent? {
  claim if result is some(rate) { set(process, rate) is not none }

  (leanest, fullest) = try extremes(Kind.of(process))
  (least, most) = (made_at(process, leanest, reached), made_at(process, fullest, reached))
  if not (kilograms(least) <= weighed <= kilograms(most)) { return none }
  if kilograms(least) == kilograms(most) { return none }

  prove if process is :separator(_) | :churn(_) { most <= 100 * least }
  prove if process is :vat(_, _) | :kettle(_) { most <= 20 * least }

  // A blank is to the nearest 10 grams, so a weight that fits may be up to 5 past either end.
  weight = units.milligrams(weighed).clamp(least, most)

  // The least that a box can make is just the fat of its cream, or the solids of its curd.
  match process {
    :separator(_) | :churn(_) => units.as_percent(least, weight)
    :vat(_, _) | :kettle(_) => units.as_percent(weight - least, weight)
    else => units.as_percent(most - weight, most)
  }
}
