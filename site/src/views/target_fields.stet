// The balance of fat to protein that's wanted in a vat, and the sheet's answer to it.
import ../rules/links { Id }
import ../rules/make { Make }
import ../rules/process { Curdling }
import ../rules/units { Hundredths, Ratio }
import ../state/book
import ./answer { Answer }
import ./number_field { NumberField, Wanted }

pub view TargetFields(make: Make, id: Id, rates: Curdling, target: Ratio?) {
  // A new target starts at what the vat already gets, so that ticking the box upsets nothing.
  fn fix_balance(is_fixed: Bool) {
    present = make.plan.flow.input_of(id).fat_to_protein() else 1
    book.adjust(id, :vat(rates, if is_fixed { Ratio.of(present) else 1 } else { none }))
  }

  fn slide_to(ratio: Ratio) {
    book.change(it => it.adjust(id, :vat(rates, ratio)), gesture: "target {id}")
  }

  name = make.name(id)

  <label class="fix">
    <input
      type="checkbox"
      aria-label="Fix the fat to protein in {name}"
      checked={target is not none}
      on.change={fix_balance(checked)}
    />
    "Fix the fat to protein"
  </label>

  wanted = target else return

  <div class="dial">
    <input
      type="range"
      aria-label="Slide the target for {name}"
      min="0.1"
      max="2.5"
      step="0.01"
      value={wanted}
      on.input={slide_to(value)}
      on.change={book.end_gesture()}
    />
    <NumberField
      wanted={:ratio}
      class="ratio"
      aria-label="Target for {name}"
      value={wanted}
      on.change={book.adjust(id, :vat(rates, value))}
    />
    <span>{Wanted.ratio.unit}</span>
  </div>
  <Answer make={make} box={id}/>
}
