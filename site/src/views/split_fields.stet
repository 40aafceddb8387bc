// How much a split draws off.
import ../rules/links { Id, Outlet }
import ../rules/make { Make }
import ../rules/process { Draw }
import ../rules/units { max_kilograms }
import ../state/book
import ./advice
import ./answer { Answer }
import ./number_field { CaptionedField }

pub view SplitFields(make: Make, id: Id, draw: Draw) {
  fn set(changed: Draw) { book.adjust(id, :split(changed)) }

  // A share or a weight starts at what's being drawn off now.
  drawn = make.plan.flow.stream_from(Outlet { station: id, side: :first }).weight()
  share_now = units.as_percent(drawn, make.plan.flow.input_of(id).weight()) else 50
  weight_now = min(units.kilograms(drawn), max_kilograms)

  <div class="stack" role="radiogroup" aria-label="How much to draw off">
    <Choice is_chosen={draw is :for_target} on.choose={set(:for_target)}>
      "Work it out for a vat’s target"
    </Choice>
    <Choice is_chosen={draw is :share(_)} on.choose={set(:share(share_now))}>
      "Draw off a share"
    </Choice>
    <Choice is_chosen={draw is :weight(_)} on.choose={set(:weight(weight_now))}>
      "Draw off a weight"
    </Choice>
  </div>
  match draw {
    :for_target => <p class="hint">{explanation(make, id)}</p>
    :share(percent) => <CaptionedField
      caption="Share to draw off"
      wanted={:percent}
      value={percent}
      on.change={set(:share(value))}
    />
    :weight(weight) => <CaptionedField
      caption="Weight to draw off"
      wanted={:kilograms}
      value={weight}
      on.change={set(:weight(value))}
    />
  }
  if not make.plan.splits_for(id).is_empty() {
    <Answer make={make} box={id}/>
  } else if advice.what_is_short(make, id) is some(short_of) {
    <p class="hint" role="status">
      <strong class="short">"{short_of}."</strong>" All that arrives is drawn off."
    </p>
  }
}

view Choice(is_chosen: Bool, on.choose, children: view()) {
  <label>
    <input type="radio" name="draw" checked={is_chosen} on.change={on.choose()}/>children()
  </label>
}

fn explanation(make: Make, id: Id) -> Text {
  box = make.plan.served_by(id)
    else return "No vat’s target depends on this split yet, so half goes each way."
  "For {make.name(box)}: {advice.instruction(make, id)}"
}
