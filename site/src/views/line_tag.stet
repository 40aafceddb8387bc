// The tag on a line, which gives its predicted weight, fat and protein.
import ../rules/flow { Line }
import ../rules/layout
import ../rules/make { Make }
import ./words

pub view LineTag(make: Make, line: Line) {
  <div
    class="tag"
    role="group"
    aria-label={make.line_name(line.outlet)}
    data-substance={make.substances[line.outlet].name}
    style.left="{layout.tag_left(line.outlet.side)}px"
    style.top="{layout.tag_top}px"
    style.width="{layout.tag_width}px"
    style.height="{layout.tag_height}px"
  >
    <span class="what">{make.line_label(line.outlet)}</span>
    <b class="predicted">{words.kg(line.stream.weight())}</b>
    <span class="makeup">{words.makeup(line.stream)}</span>
  </div>
}
