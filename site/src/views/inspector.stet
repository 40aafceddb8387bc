// The settings of the box that's picked, and its own balance.
import icons { Icon }
import ../rules/links { Id }
import ../rules/make { Make }
import ../rules/process { Process }
import ../rules/rate
import ../state/book
import ../state/pencil
import ./field { Field }
import ./milk_fields { MilkFields }
import ./number_field { CaptionedField }
import ./past_dialog { PastDialog }
import ./rate_fields { CurdlingFields, SkimmingFields }
import ./split_fields { SplitFields }
import ./target_fields { TargetFields }
import ./terms
import ./words

pub view Inspector(make: Make, id: Id) {
  var shows_past = false

  station = make.sheet.stations.get(id) else return
  input = make.plan.flow.input_of(id)

  <section class="panel inspector screen-only" aria-label="Settings of {station.name}">
    <h2>
      {station.kind().label}
      <button type="button" class="small" on.click={pencil.deselect()}>
        <Icon name={icons.check}/>"Done"
      </button>
    </h2>
    <p class="hint">{station.kind().purpose}</p>
    <Field
      class="name"
      aria-label="Name"
      maxlength="40"
      value={station.name}
      on.change={book.change(it => it.rename(id, value))}
    />
    <Settings make={make} id={id} process={station.process}/>
    if not input.is_empty() {
      <p class="hint input-total">
        <b>"In: {words.kg(input.weight())}"</b>" · {words.makeup(input)}"
      </p>
    }
    if rate.of(station.process) is not none {
      <button
        type="button"
        class="small"
        aria-label="Past makes of {station.name}"
        on.click={@shows_past = true}
      >
        <Icon name={icons.chart_line}/>"Past makes"
      </button>
    }
    <button type="button" class="small ghost short" on.click={pencil.remove_selected()}>
      <Icon name={icons.eraser}/>"Remove this box"
    </button>
  </section>
  if @shows_past {
    <PastDialog from_box={id} on.close={@shows_past = false}/>
  }
}

view Settings(make: Make, id: Id, process: Process) {
  fn set(changed: Process) { book.adjust(id, changed) }

  match process {
    :tank(supply) => <MilkFields id={id} name={make.name(id)} supply={supply}/>
    :split(draw) => <SplitFields make={make} id={id} draw={draw}/>
    :separator(rates) => <SkimmingFields
      kind={:separator}
      rates={rates}
      on.set={set(:separator(value))}
    />
    :churn(rates) => <SkimmingFields kind={:churn} rates={rates} on.set={set(:churn(value))}/>
    :vat(rates, target) => {
      <TargetFields make={make} id={id} rates={rates} target={target}/>
      <CurdlingFields kind={:vat} rates={rates} on.set={set(:vat(value, target))}/>
    }
    :kettle(rates) => <CurdlingFields kind={:kettle} rates={rates} on.set={set(:kettle(value))}/>
    :cave(drying) => <CaptionedField
      caption={terms.rate(:cave)}
      wanted={:percent}
      value={drying}
      on.change={set(:cave(value))}
    />
    :product | :loss => {}
  }
}
