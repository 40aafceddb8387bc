// One box's past makes, and the rate that they point to.
import ../rules/history { Offer }
import ../rules/past { PastMake }
import ../rules/rate
import ../rules/sheet { Station }
import ../rules/stream { Stream }
import ../rules/units { Percent }
import ./past_table { PastTable }
import ./rate_chart { RateChart }
import ./terms

pub view BoxHistory(
  station: Station,
  makes: List<PastMake>,
  reached: List<Stream>,
  on.open: Text,
  on.use: Percent,
) {
  live rows = history.rows(station.process, makes, reached)

  current = rate.of(station.process) else return
  made = terms.made(station.kind())

  <div class="stack history">
    <h3>{terms.rate(station.kind())}</h3>
    <Advice station={station} rates={history.marked_rates(@rows)} on.use={on.use(value)}/>
    if @rows.is_empty() {
      <p class="hint">
        "{station.name} has no past makes. They’re the earlier days’ sheets with this title, on "
        "which its {made} was weighed."
      </p>
    } else {
      <RateChart rows={@rows} current={current}/>
      <PastTable name={station.name} rows={@rows} on.open={on.open(value)}/>
      <p class="hint">
        "A make’s own rate is the one at which this box, with its other rates as they are now, "
        "would have made that much {made}. A dot marks the latest {history.most_marked} that have "
        "one. A scale can’t tell lost fat from lost water, so the recoveries stay yours to set."
      </p>
    }
  </div>
}

view Advice(station: Station, rates: List<Percent>, on.use: Percent) {
  // The button goes once it's pressed, so the focus moves to what's said in its place.
  fn use(offered: Percent) {
    on.use(offered)
    Window.focus("offer")
  }

  offer = Offer.of(station.process, rates)

  <div class="offer row">
    <p id="offer" role="status" tabindex="-1">{sentence(offer, station.name, rates.size)}</p>
    if offer is :use(median) {
      <button type="button" class="primary" on.click={use(median)}>"Use {median}%"</button>
    }
  </div>
}

fn sentence(offer: Offer, name: Str, marked: Int) -> Text {
  match offer {
    :needs(more) => {
      lacking = more.with_noun("more make", "more makes")
      "It needs {lacking} with an own rate before one is offered."
    }
    :already_has(median) => "{name} already has {median}%, the median of the {marked} marked makes."
    :use(median) => "The median of the {marked} marked makes is {median}%."
  }
}
