// The blank on a line's tag, which holds a weight, a figure that was filled in, or nothing.
import ../rules/links { Outlet }
import ../rules/make { Make }
import ../state/book
import ../state/typing
import ./number_field { NumberField }

pub view Blank(make: Make, outlet: Outlet, ...NumberField) {
  // What she types is a weight, even if it's the very number that was there.
  fn keep_retyped() {
    if typing.finish_retyping() and book.sheet.filled.get(outlet) is some(figure) {
      book.change(it => it.weigh(outlet, figure))
    }
  }

  <NumberField
    wanted={:kilograms}
    class="handwritten"
    class.penciled={make.sheet.filled.has(outlet)}
    data-figure={make.sheet.filled.get(outlet).map(figure => "{figure}")}
    placeholder="actual"
    autocomplete="off"
    aria-label="Actual kg of {make.line_name(outlet)}"
    value={make.sheet.written(outlet)}
    on.change={book.change(it => it.weigh(outlet, value))}
    on.keydown.enter={keep_retyped()}
    on.blur={keep_retyped()}
    ...
  />
}
