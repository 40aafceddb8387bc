// One box of the diagram, with a line or two on what happens in it.
import ../rules/layout
import ../rules/links { Id }
import ../rules/make { Make }
import ../rules/sheet { Station }
import ../state/dragging
import ../state/pencil
import ./advice
import ./handle { Handle }
import ./pictures { Picture }
import ./words

pub view StationBox(make: Make, id: Id, station: Station) {
  step = make.plan.flow.step(id) else return
  short_of = advice.what_is_short(make, id)

  <Handle
    held={:box(id)}
    id="box-{id}"
    class="box kind-{station.kind().name}"
    class.aimed-at={dragging.box_under_line == id}
    class.looped={pencil.refused_loop.has(id)}
    class.lacking={short_of is not none}
    style.height="{layout.box_height}px"
    aria-pressed={pencil.selected == id}
    on.keydown={pencil.nudge(id, event)}
    on.press={pencil.select(id)}
  >
    <Picture kind={station.kind()} substance={make.substance_in(id)}/>
    <span class="about">
      <strong>{station.name}</strong>
      <span class="summary">{short_of else summary(make, id, station)}</span>
    </span>
    if station.process.has_outlet(:second) and station.kind().loss_name is some(cause) {
      <span class="lost">
        <span>{cause}</span>" "<span>{words.kg(step.outcome.lost.weight())}</span>
      </span>
    }
  </Handle>
}

fn summary(make: Make, id: Id, station: Station) -> Text {
  input = make.plan.flow.input_of(id)
  match station.process {
    :split(:for_target) => match make.plan.served_by(id) {
      some(box) => "Worked out for {make.name(box)}"
      none => "Half each way, until a target needs it"
    }
    :split(:share(percent)) => "Draws off {percent}%"
    :split(:weight(weight)) => "Draws off {words.number(weight)} kg"
    :vat(_, _) =>
      "{words.kg(input.weight())} at {words.number_or_dash(input.fat_to_protein())} fat : protein"
    :separator(_) | :kettle(_) | :churn(_) => "{words.kg(input.weight())} in"
    :cave(_) => "Drying {words.kg(make.plan.flow.step(id)?.outcome.lost.weight() else 0)}"
    :tank(_) | :product | :loss => words.kg(input.weight())
  }
}
