// A box's own rates by day, against a line for the rate that it has on the open sheet.
import locale
import time
import ../rules/history { Row }
import ../rules/units { Percent }

// Where a value lies between two others, in percent. If those are the same, it's in the middle.
fn place(value: Int, start: Int, end: Int) -> Text {
  if start == end { return "50%" }
  "{(100.0 * F64(value - start) / F64(end - start)).abs().to_fixed(1)}%"
}

data Dot { key key: Text, day: time.Date, own_rate: Percent, is_marked: Bool }

fn Dot.of(row: Row) -> Dot? {
  Dot { key: row.key, day: row.day, own_rate: try row.own_rate, is_marked: row.is_marked }
}

pub view RateChart(rows: List<Row>, current: Percent) {
  dots = rows.filter_map(Dot.of)
  (some(newest), some(oldest)) = (dots.first(), dots.last()) else return

  // The scale runs between whole percentages, so that a few hundredths don't look like a swing.
  rates = dots.map(dot => dot.own_rate.units) + [current.units]
  bottom = (rates.min() else current.units) / 100
  top = (rates.max() else current.units).ceil_div(100)
  level = place(current.units, top * 100, bottom * 100)

  <figure class="chart">
    <svg role="img" aria-label="Own rates by day, against this sheet’s {current}%">
      for edge in Set.of([top, bottom]) {
        y = place(edge, top, bottom)
        <line class="edge" x1="0" x2="100%" y1={y} y2={y}/>
        <text x="-10" y={y} dy="0.35em" text-anchor="end">"{edge}%"</text>
      }
      <line class="current" x1="0" x2="100%" y1={level} y2={level}/>
      for dot in dots {
        <circle
          class.marked={dot.is_marked}
          cx={place(dot.day.day_number(), oldest.day.day_number(), newest.day.day_number())}
          cy={place(dot.own_rate.units, top * 100, bottom * 100)}
          r="4"
        >
          <title>"{locale.date(dot.day)}: {dot.own_rate}%"</title>
        </circle>
      }
    </svg>
    <div class="days hint">
      <span>{locale.date(oldest.day)}</span>
      if newest.day != oldest.day { <span>{locale.date(newest.day)}</span> }
    </div>
    <figcaption class="hint">
      <span class="sample"></span>"This sheet has {current}%"
    </figcaption>
  </figure>
}

expect place(4403, 4600, 4300) == "65.7%" and place(4600, 4600, 4300) == "0.0%"
expect place(7, 7, 7) == "50%"
