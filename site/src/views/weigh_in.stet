// The table of measured weights, with how much of each difference arose at its own box. The
// figures that were filled in are listed too, but aren't judged.
import fields
import extra/data_table { column }
import widgets/toasts
import ../rules/flow { Line }
import ../rules/make { Make }
import ../rules/units { Hundredths }
import ../state/book
import ./words { number, signed }

// A blank that isn't empty. A figure isn't judged, so it has no `inherited` or `slip`.
pub data WrittenRow {
  id: Text,
  line: Text,
  planned: Hundredths,
  written: Hundredths,
  is_figure: Bool,
  inherited: Hundredths?,
  slip: Hundredths?,
  has_slipped: Bool,
}

pub WrittenRow is fields.Fields

fn WrittenRow.of(make: Make, line: Line) -> WrittenRow? {
  written = try make.sheet.written(line.outlet)
  reading = make.review.reading(line.outlet)
  WrittenRow {
    id: "{line.outlet.station}-{line.outlet.side.name}",
    line: make.line_name(line.outlet),
    planned: units.kilograms(line.stream.weight()),
    written,
    is_figure: make.sheet.filled.has(line.outlet),
    inherited: reading?.inherited(),
    slip: reading?.slip(),
    has_slipped: reading?.verdict() is some(:under),
  }
}

const columns = [
  column("line", "Line", cell_class: "wrap"),
  column("planned", "Predicted kg"),
  column("written", "Actual kg"),
  column("inherited", "From upstream"),
  column("slip", "Arose here"),
]

pub view WeighIn(make: Make) {
  live rows = make.plan.flow.lines.filter_map(line => WrittenRow.of(make, line))
  live table = data_table.table(@rows, row => row.id, columns, is_paged: false)

  <section class="record weigh-in">
    <h2 id="weigh-in" tabindex="-1">"Where the yield slipped"</h2>
    <div class="row screen-only">
      <button type="button" disabled={not book.can_fill} on.click={fill_rest()}>
        "Fill in the rest"
      </button>
    </div>
    if @rows.is_empty() {
      <p class="hint">
        "Nothing has been weighed yet. Each blank that you fill in is listed here."
      </p>
    } else {
      <p class="hint">
        "Each box is judged by what really reached it, so light cream isn’t blamed on the churn. "
        "The more lines you weigh, the closer a slip is pinned down."
        if not make.sheet.filled.is_empty() {
          " A figure that was filled in isn’t a weight, so it isn’t judged here or in Past makes."
        }
      </p>
      <data_table.Table table={@table} label="Measured weights" cell={Cell}/>
    }
    for id, amount in make.review.unaccounted {
      <p class="hint short unaccounted">
        if amount > 0 {
          "Unaccounted loss at {make.name(id)}: {number(amount)} kg."
        } else {
          "Unaccounted gain at {make.name(id)}: {number(-amount)} kg. Check the scale, or the "
          "box’s settings."
        }
      </p>
    }
  </section>
}

// The button is disabled once it's pressed, so the focus moves to its heading.
fn fill_rest() {
  toasts.show("Filled {book.fill_rest().with_noun("blank", "blanks")}.")
  Window.focus("weigh-in")
}

view Cell(row: WrittenRow, field: Text) {
  match field {
    "line" => "{row.line}"
    "planned" => "{number(row.planned)}"
    "written" => <b class="handwritten" class.penciled={row.is_figure}>{number(row.written)}</b>
    "inherited" => "{row.inherited.map(signed) else "–"}"
    else => if row.slip is some(slip) {
      <b class.short={row.has_slipped}>{signed(slip)}</b>
    } else {
      <span class="hint">"filled in"</span>
    }
  }
}
