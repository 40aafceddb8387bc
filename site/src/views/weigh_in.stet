// The table of measured weights, with how much of each difference arose at its own box. The
// figures that were filled in are listed too, but aren't judged.
import fields
import extra/data_table { column }
import widgets/toasts
import ../rules/flow { Line }
import ../rules/make { Make }
import ../rules/review { Verdict }
import ../rules/units { Hundredths }
import ../state/book
import ./words { figure, signed }

pub data Weighing {
  id: Text,
  line: Text,
  planned: Hundredths,
  weighed: Hundredths,
  inherited: Hundredths?,
  slip: Hundredths?,
  verdict: Verdict?,
}

pub Weighing is fields.Fields

fn Weighing.of(make: Make, line: Line) -> Weighing? {
  weighed = try make.sheet.written(line.outlet)
  reading = make.review.reading(line.outlet)
  Weighing {
    id: "{line.outlet.station}-{line.outlet.side.name}",
    line: make.line_name(line.outlet),
    planned: units.kilograms(line.stream.weight()),
    weighed,
    inherited: reading?.inherited(),
    slip: reading?.slip(),
    verdict: reading?.verdict(),
  }
}

const columns = [
  column("line", "Line", cell_class: "wrap"),
  column("planned", "Predicted kg"),
  column("weighed", "Actual kg"),
  column("inherited", "From upstream"),
  column("slip", "Arose here"),
]

pub view WeighIn(make: Make) {
  live weighings = make.plan.flow.lines.filter_map(line => Weighing.of(make, line))
  live table = data_table.table(@weighings, weighing => weighing.id, columns, is_paged: false)

  <section class="record weigh-in">
    <h2 id="weigh-in" tabindex="-1">"Where the yield slipped"</h2>
    <div class="row screen-only">
      <button type="button" disabled={not book.can_fill} on.click={fill_rest()}>
        "Fill in the rest"
      </button>
    </div>
    if @weighings.is_empty() {
      <p class="hint">
        "Nothing has been weighed yet. Each blank that you fill in is listed here."
      </p>
    } else {
      <p class="hint">
        "Each box is judged by what really reached it, so light cream isn’t blamed on the churn. "
        "The more lines you weigh, the closer a slip is pinned down."
        if not make.sheet.filled.is_empty() {
          " A figure that was filled in isn’t a weight, so it isn’t judged here or in Past makes."
        }
      </p>
      <data_table.Table table={@table} label="Measured weights" cell={Cell}/>
    }
    for id, missing in make.review.unaccounted {
      <p class="hint short unaccounted">
        if missing > 0 {
          "Unaccounted loss at {make.name(id)}: {figure(missing)} kg."
        } else {
          "Unaccounted gain at {make.name(id)}: {figure(-missing)} kg. Check the scale, or the "
          "box’s settings."
        }
      </p>
    }
  </section>
}

// The button is disabled once it's pressed, so the focus moves to its heading.
fn fill_rest() {
  toasts.show("Filled {book.fill_rest().with_noun("blank", "blanks")}.")
  Window.focus("weigh-in")
}

view Cell(weighing: Weighing, field: Text) {
  match field {
    "line" => "{weighing.line}"
    "planned" => "{figure(weighing.planned)}"
    "weighed" => <b class="handwritten" class.penciled={weighing.verdict is none}>
      {figure(weighing.weighed)}
    </b>
    "inherited" => "{weighing.inherited.map(signed) else "–"}"
    else => if weighing.slip is some(slip) {
      <b class.short={weighing.verdict is some(:under)}>{signed(slip)}</b>
    } else {
      <span class="hint">"filled in"</span>
    }
  }
}
