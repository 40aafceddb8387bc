// The blank on a line's tag, which holds a weight, a figure that was filled in, or nothing.
import ../rules/links { Outlet }
import ../rules/make { Make }
import ../state/book
import ../state/typing
import ./number_field { NumberField }

pub view Blank(make: Make, outlet: Outlet, ...NumberField) {
  // A weight that's typed over the very same figure is no change to the browser.
  fn keep_retyped() {
    typed = typing.take_last_typed()
    if book.sheet.filled.get(outlet) is some(figure) and typed == "{figure}" {
      book.change(it => it.weigh(outlet, figure))
    }
  }

  <NumberField
    wanted={:kilograms}
    class="handwritten"
    class.penciled={make.sheet.filled.has(outlet)}
    placeholder="actual"
    autocomplete="off"
    aria-label="Actual kg of {make.line_name(outlet)}"
    value={make.sheet.written(outlet)}
    on.change={book.change(it => it.weigh(outlet, value))}
    on.keydown.enter={keep_retyped()}
    on.blur={keep_retyped()}
    ...
  />
}
