// The ruled paper, with the sheet's boxes and lines on it.
import browser
import ../rules/layout
import ../rules/links { Id }
import ../rules/make { Make }
import ../rules/sheet { Station }
import ../state/dragging
import ../state/paper
import ../state/pencil
import ../state/wiring
import ./knob { Knob }
import ./line_menu { LineMenu }
import ./line_tag { LineTag }
import ./ribbons { PencilLine, Ribbon }
import ./station_box { StationBox }

// A wider diagram is shrunk to this when it's printed.
const printable_width = 960.0

pub view Diagram(make: Make) {
  var is_untouched = true

  // A phone may be turned upright after the sheet has opened, which would leave it on bare paper.
  task open_at_the_tank {
    run while @is_untouched

    window.on_resize(_ => paper.show_first_tank())
    _ = await Window.next_frame()
    paper.show_first_tank()
  }

  // The paper grows during a drag but doesn't shrink, which would scroll it under the pointer.
  (before, now) = (layout.extent(make.sheet), layout.extent(dragging.drawn))
  width = paper.indent + F64(max(before.x, now.x) + layout.margin) * paper.scale
  height = F64(max(before.y, now.y) + layout.row_pitch / 2) * paper.scale

  <section
    id="frame"
    aria-label="Flow diagram"
    on.pointerdown={@is_untouched = false}
    on.wheel={@is_untouched = false}
    on.focusin={@is_untouched = false}
  >
    <div
      id="paper"
      role="presentation"
      style.width="{width.floor()}px"
      style.height="{height.floor()}px"
      style.--print-zoom="{min(1.0, printable_width / width)}"
      on.click={if event.target_is_self { pencil.deselect() }}
    >
      if make.sheet.stations.is_empty() {
        <p class="invitation">
          "A clean sheet. Add a tank from the row above, and then drag its knob to say where the "
          "milk goes."
        </p>
      }
      <div class="drawing" style.left="{paper.indent}px" style.scale="{paper.scale}">
        <Lines make={make}/>
        for id, station in dragging.drawn.stations {
          <BoxAndTags make={make} id={id} station={station}/>
        }
      </div>
    </div>
    if wiring.question is some(question) { <LineMenu make={make} question={question}/> }
  </section>
}

view Lines(make: Make) {
  <svg aria-hidden="true">
    for line in make.plan.flow.lines key line.outlet {
      <Ribbon make={make} drawn={dragging.drawn} line={line} measure={paper.measure}/>
    }
    if dragging.loose_end is some((outlet, end)) {
      <PencilLine spout={layout.spout(make.sheet, outlet)} end={end}/>
    }
  </svg>
}

view BoxAndTags(make: Make, id: Id, station: Station) {
  <div
    class="station"
    style.left="{station.spot.x}px"
    style.top="{station.spot.y}px"
    style.width="{layout.width_of(station.process)}px"
  >
    <StationBox make={make} id={id} station={station}/>
    for line in make.plan.flow.lines.filter(it => it.outlet.station == id) key line.outlet {
      <LineTag make={make} line={line}/>
      <Knob make={make} line={line}/>
    }
  </div>
}
