// One box's past makes.
import ../rules/history
import ../rules/kinds { Kind }
import ../rules/past { PastMake }
import ../rules/search
import ../rules/sheet { Station }
import ./past_table { PastTable }

// What's weighed, and the caption of the field for the rate that it settles.
table terms(kind: Kind) -> (Str, Str) {
  :separator => ("cream", "Fat in the cream")
  :churn     => ("butter", "Fat in the butter")
  :vat       => ("curd", "Moisture in the curd")
  :kettle    => ("ricotta", "Moisture in the ricotta")
  else       => ("cheese", "Weight lost by drying")
}

pub view BoxHistory(station: Station, makes: List<PastMake>, on.open: Text) {
  live reached = makes.map(make => make.reached(search.propose(make.sheet)))
  live rows = history.rows(station.process, makes, @reached)

  (made, caption) = terms(station.kind())

  <div class="stack history">
    <h3>{caption}</h3>
    if @rows.is_empty() {
      <p class="hint">
        "{station.name} has no past makes. They’re the earlier days’ sheets with this title, on "
        "which its {made} was weighed."
      </p>
    } else {
      <PastTable name={station.name} rows={@rows} on.open={on.open(value)}/>
      <p class="hint">
        "A make’s own rate is the one at which this box, with its other rates as they are now, "
        "would have made that much {made}. A scale can’t tell lost fat from lost water, so the "
        "recoveries stay yours to set."
      </p>
    }
  </div>
}
