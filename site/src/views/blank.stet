// The blank on a line's tag, which holds a weight, a figure that was filled in, or nothing.
import ../rules/links { Outlet }
import ../rules/make { Make }
import ../state/book
import ../state/typing
import ./number_field { NumberEntry }

pub view Blank(make: Make, outlet: Outlet, ...NumberEntry) {
  // A weight that's typed over the very same figure is no change to the browser.
  fn keep_retyped() {
    written = typing.take_written()
    if book.sheet.filled.get(outlet) is some(figure) and written == "{figure}" {
      book.change(it => it.weigh(outlet, figure))
    }
  }

  <NumberEntry
    wanted={:kilograms}
    class="handwritten"
    class.penciled={make.sheet.filled.has(outlet)}
    placeholder="actual"
    autocomplete="off"
    aria-label="Actual kg of {make.line_name(outlet)}"
    value={make.sheet.written(outlet)}
    on.change={book.change(it => it.weigh(outlet, value))}
    on.keydown.enter={keep_retyped()}
    on.blur={keep_retyped()}
    ...
  />
}
