// The tag on a line, which gives its predicted weight, fat and protein, and has a blank for the
// actual weight.
import browser
import ../rules/flow { Line }
import ../rules/layout
import ../rules/make { Make }
import ../state/book
import ../state/typing
import ./advice
import ./refusals
import ./words

pub view LineTag(make: Make, line: Line) {
  // A weight that's typed over the very same figure is no change to the browser.
  var is_retyped = false

  // With an `on.input` attribute, Stet would put the saved number back after each key.
  fn listen(field: HTMLInputElement) {
    @is_retyped = false
    refusals.explain(field, :kilograms)
    field.on_input(event => {
      figure = book.sheet.filled.get(line.outlet) else return
      is_deletion = event.as<InputEvent>() is some(input) and input.data is none
      @is_retyped = field.value == "{figure}" and not is_deletion
    })
  }

  fn keep_retyped() {
    if @is_retyped and book.sheet.filled.get(line.outlet) is some(same) {
      book.change(it => it.weigh(line.outlet, same))
    }

    @is_retyped = false
  }

  <div
    class="tag"
    role="group"
    aria-label={make.line_name(line.outlet)}
    data-substance={make.substances[line.outlet].name}
    style.left="{layout.tag_left(line.outlet.side)}px"
    style.top="{layout.tag_top}px"
    style.width="{layout.tag_width}px"
    style.height="{layout.tag_height}px"
  >
    <span class="what">{make.line_label(line.outlet)}</span>
    <b class="predicted">{words.kg(line.stream.weight())}</b>
    <input
      key={typing.fresh_starts}
      class="blank handwritten"
      class.penciled={make.sheet.filled.has(line.outlet)}
      inputmode="decimal"
      placeholder="actual"
      autocomplete="off"
      aria-label="Actual kg of {make.line_name(line.outlet)}"
      data-tip={make.review.reading(line.outlet).map(reading => advice.finding(make, reading))}
      data-tip-side="top"
      value={make.sheet.written(line.outlet)}
      on.mount={listen(element)}
      on.change={book.change(it => it.weigh(line.outlet, value))}
      on.keydown.enter={keep_retyped()}
      on.blur={keep_retyped()}
    />
    if make.review.reading(line.outlet) is some(reading) {
      <span class="mark {reading.verdict().name}" data-tip={advice.finding(make, reading)}>
        match reading.verdict() {
          :close => "✓"
          :inherited => "{words.signed(reading.inherited())} upstream"
          :under | :made_up | :over => "{words.signed(reading.slip())}"
        }
      </span>
    }
    <span class="makeup">{words.makeup(line.stream)}</span>
  </div>
}
