// The tag on a line, which gives its predicted weight, fat and protein, and has a blank for the
// actual weight.
import ../rules/flow { Line }
import ../rules/layout
import ../rules/make { Make }
import ./advice
import ./blank { Blank }
import ./words

pub view LineTag(make: Make, line: Line) {
  <div
    class="tag"
    role="group"
    aria-label={make.line_name(line.outlet)}
    data-substance={make.substances[line.outlet].name}
    style.left="{layout.tag_left(line.outlet.side)}px"
    style.top="{layout.tag_top}px"
    style.width="{layout.tag_width}px"
    style.height="{layout.tag_height}px"
  >
    <span class="what">{make.line_label(line.outlet)}</span>
    <b class="predicted">{words.kg(line.stream.weight())}</b>
    <Blank
      make={make}
      outlet={line.outlet}
      class="blank"
      data-tip={make.review.reading(line.outlet).map(reading => advice.finding(make, reading))}
      data-tip-side="top"
    />
    if make.review.reading(line.outlet) is some(reading) {
      <span class="mark {reading.verdict().name}" data-tip={advice.finding(make, reading)}>
        match reading.verdict() {
          :close => "✓"
          :inherited => "{words.signed(reading.inherited())} upstream"
          :under | :made_up | :over => "{words.signed(reading.slip())}"
        }
      </span>
    }
    <span class="makeup">{words.makeup(line.stream)}</span>
  </div>
}
