// What changes from one morning to the next: the milk in each tank, and the target in each vat.
// Any split that's set just for a fixed weight comes last.
import ../rules/make { Make }
import ../state/book
import ./answer { Answer }
import ./milk_fields { MilkFields }
import ./target_fields { TargetFields }

pub view Morning(make: Make) {
  <section class="panel" aria-label="This morning">
    <h2>"This morning"</h2>
    if book.is_from_earlier_day {
      <p class="hint short earlier screen-only">
        "This is an earlier day’s sheet. Press Next morning to keep it as it is and start today’s."
      </p>
    }
    if not make.sheet.stations.any((_, station) => station.kind() == :tank) {
      <p class="hint">"Add a tank, and write its milk here."</p>
    }
    for id, station in make.sheet.stations {
      :tank(supply) = station.process else continue
      <h3>{station.name}</h3>
      <MilkFields id={id} name={station.name} supply={supply}/>
    }
    for id, station in make.sheet.stations {
      :vat(rates, target) = station.process else continue
      <h3>{station.name}</h3>
      <TargetFields make={make} id={id} rates={rates} target={target}/>
    }
    for id, station in make.sheet.stations {
      if station.kind() != :split or make.plan.splits_for(id).is_empty() { continue }
      <h3>{station.name}</h3>
      <Answer make={make} box={id}/>
    }
  </section>
}
