// The lines of the diagram, each as wide as its share of the day's weight, fat or protein.
import ../rules/flow { Line }
import ../rules/layout { Point }
import ../rules/make { Make }
import ../rules/sheet { Sheet }
import ../rules/stream { Stream }
import ../state/paper { Measure }
import ../state/pencil

const thinnest = 2.0
const widest = 34.0

fn amount_of(stream: Stream, measure: Measure) -> Int {
  match measure {
    :weight => stream.weight()
    :fat => stream.fat
    :protein => stream.protein
  }
}

// `drawn` is the sheet with its boxes where they appear, which differs during a drag.
pub view Ribbon(make: Make, drawn: Sheet, line: Line, measure: Measure) {
  amount = amount_of(line.stream, measure)
  whole = amount_of(make.sheet.all_milk(), measure)
  width = thinnest + (widest - thinnest) * F64(amount) / F64(max(1, whole))
  spout = layout.spout(drawn, line.outlet)
  inlet = layout.inlet(drawn, line.outlet)
  route = route_between(spout, inlet)

  <g
    class="ribbon by-{measure.name}"
    class.dry={amount == 0}
    data-substance={make.substances[line.outlet].name}
  >
    <path class="bank" d={route} stroke-width={(width + 2.4).to_fixed(1)}/>
    <path class="liquid" d={route} stroke-width={width.to_fixed(1)}/>
    if amount > 0 and pencil.selected is some(id) and (line.outlet.station == id or line.to == id) {
      <path class="current" d={route}/>
    }
    if inlet is some(end) { <path class="arrow" d="M{end.x - 5} {end.y - 8}h10l-5 8z"/> }
  </g>
}

// A line that's still being dragged to its box.
pub view PencilLine(spout: Point, end: Point) {
  <path class="pencil" d={route_between(spout, end)}/>
  <circle cx={end.x} cy={end.y} r="5"/>
}

// A line starts behind its tag. It leaves and arrives heading down, even if it has to climb
// between.
fn route_between(spout: Point, inlet: Point?) -> Text {
  behind_tag = layout.tag_top + layout.tag_height - layout.box_height
  stem = "M{spout.x} {spout.y - behind_tag}V{spout.y}"
  end = inlet else return stem
  bend = if end.y > spout.y { max(30, (end.y - spout.y) * 4 / 5) } else { 120 }
  "{stem}C{spout.x} {spout.y + bend} {end.x} {end.y - bend} {end.x} {end.y}"
}
