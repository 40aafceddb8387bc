// The ruled paper, with the sheet's boxes and lines on it.
import ../rules/layout
import ../rules/make { Make }
import ../state/pencil
import ../state/wiring
import ./knob { Knob }
import ./line_menu { LineMenu }
import ./line_tag { LineTag }
import ./ribbons { Measure, Ribbon }
import ./station_box { StationBox }

pub view Diagram(make: Make, measure: Measure) {
  corner = layout.extent(make.sheet)

  <section id="frame" aria-label="Flow diagram">
    <div
      id="paper"
      style.width="{corner.x + layout.margin}px"
      style.height="{corner.y + layout.row_pitch / 2}px"
    >
      if make.sheet.stations.is_empty() {
        <p class="invitation">
          "A clean sheet. Add a tank from the row above, and then drag its knob to say where the milk goes."
        </p>
      }
      <svg aria-hidden="true">
        for line in make.plan.flow.lines key line.outlet {
          <Ribbon make={make} drawn={make.sheet} line={line} measure={measure}/>
        }
      </svg>
      for id, station in make.sheet.stations {
        <div
          class="station"
          style.left="{station.spot.x}px"
          style.top="{station.spot.y}px"
          style.width="{layout.width_of(station.process)}px"
        >
          <StationBox
            make={make}
            id={id}
            station={station}
            aria-pressed={pencil.selected == id}
            on.click={pencil.select(id)}
          />
          for line in make.plan.flow.lines.filter(it => it.outlet.station == id) key line.outlet {
            <LineTag make={make} line={line}/>
            <Knob make={make} line={line}/>
          }
        </div>
      }
    </div>
    if wiring.question is some(question) { <LineMenu make={make} question={question}/> }
  </section>
}
