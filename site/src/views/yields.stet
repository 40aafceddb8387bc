// What the day should make, where its fat ends up, and where the yield slipped.
import ../rules/ledger
import ../rules/make { Make }
import ../rules/stream { Stream }
import ../rules/units
import ./advice
import ./pictures { Picture }
import ./words

pub view Yields(make: Make) {
  entries = ledger.entries(make)

  if entries.is_empty() { return }

  milk = make.sheet.all_milk()

  <section class="panel" aria-label="It should make">
    <h2>"It should make" <small>"and its share of the fat"</small></h2>
    <ul>
      for at, entry in entries.filter(it => it.role is :product | :standing) key at {
        <Yield name={entry.name} made={entry.stream} milk={milk}>
          <Picture kind={:product} substance={entry.substance}/>
        </Yield>
      }
      <Yield name="All losses" made={ledger.total(entries, :loss)} milk={milk}>
        <Picture kind={:loss}/>
      </Yield>
    </ul>
    <Slip make={make}/>
  </section>
}

view Yield(name: Str, made: Stream, milk: Stream, children: view()) {
  fat_share = F64(units.as_percent(made.fat, milk.fat) else 0)

  <li class="yield">
    children()
    <span>{name}</span>" "
    <b>{words.kg(made.weight())}</b>" "
    <span class="fat-bar"><span style.width="{fat_share}%">"{fat_share.to_fixed(0)}%"</span></span>
  </li>
}

view Slip(make: Make) {
  <p class="slip hint" role="status">
    if make.review.worst() is some(worst) {
      <strong class="short">"The yield slipped most at {make.name(worst.outlet.station)}. "</strong>
      {advice.finding(make, worst)}
    } else if make.review.readings.is_empty() {
      "Write your actual weights in the blanks on the sheet, to see where the yield slips."
    } else {
      "Nothing that you’ve weighed has slipped."
    }
  </p>
}
