// The table of one box's past makes.
import fields
import locale
import time
import extra/data_table { Query, column }
import ../rules/history { Row }
import ../rules/past
import ../rules/units { Hundredths }
import ./words { number, number_or_dash }

pub data PastRow {
  id: Text,
  day: time.Date,
  reached: Hundredths,
  weighed: Hundredths,
  per_hundred: Hundredths?,
  own_rate: Hundredths?,
  is_marked: Bool,
}

pub PastRow is fields.Fields

fn PastRow.of(row: Row) -> PastRow {
  PastRow {
    id: row.key,
    day: row.day,
    reached: units.kilograms(row.reached.weight()),
    weighed: row.weighed,
    per_hundred: row.per_hundred(),
    own_rate: row.own_rate,
    is_marked: row.is_marked,
  }
}

// The marks go by the order of the rows, so that stays newest first.
const columns = [
  column("day", "Day", sortable: false),
  column("reached", "In kg", sortable: false),
  column("weighed", "Weighed kg", sortable: false),
  column("per_hundred", "Yield per 100 kg", sortable: false),
  column("own_rate", "Own rate", sortable: false),
]

pub view PastTable(name: Str, rows: List<Row>, on.open: Text) {
  live table = data_table.table(rows.map(PastRow.of), row => row.id, columns, query: Query {
    page_size: past.most_listed,
  })

  <data_table.Table table={@table} label="{name} by day" class="past-makes" cards={false}>
    view cell(row, field) {
      <Cell row={row} field={field} on.open={on.open(row.id)}/>
    }
  </data_table.Table>
}

view Cell(row: PastRow, field: Str, on.open) {
  day = locale.date(row.day)

  match field {
    "day" => <button type="button" class="link" aria-label="Open {day}" on.click={on.open()}>
      {day}
    </button>
    "reached" => "{number(row.reached)}"
    "weighed" => <b class="handwritten">{number(row.weighed)}</b>
    "per_hundred" => "{number_or_dash(row.per_hundred)}"
    else => if row.own_rate is some(own_rate) {
      if row.is_marked { <span class="marked" role="img" aria-label="Marked"></span> }
      "{own_rate}%"
    } else {
      <span class="short">"Weight doesn’t fit"</span>
    }
  }
}
