// The field for a number, and what it says when it refuses one.
import browser
import ./field { Field }

// There's a row for each type of number that the rules ask for.
pub table Wanted | unit: Str | range: Str {
  kilograms      | "kg"      | "a weight from 0 to 100,000 kg"
  percent        | "%"       | "a percentage from 0 to 100"
  content        | "%"       | "a percentage from 0 to 50"
  richness       | "%"       | "a percentage from 1 to 100"
  moisture       | "%"       | "a percentage from 0 to 95"
  ratio          | ": 1"     | "a ratio from 0.01 to 50"
}

// The type of its `value` decides what's accepted, and `wanted` has the words for that.
pub view NumberField(wanted: Wanted, ...Field) {
  <Field inputmode="decimal" on.mount={explain_refusals(element, wanted)} .../>
}

// The same with a caption and a unit. `label` is for one whose caption doesn't tell it from others.
pub view CaptionedField(caption: Str, wanted: Wanted, label: Str? = none, ...NumberField) {
  <label>
    <span>{caption}</span>
    <span class="input">
      <NumberField wanted={wanted} aria-label={label else caption} .../>
      <span class="unit">{wanted.unit}</span>
    </span>
  </label>
}

// Outside a form, Stet says only "This isn't valid." Its notice quotes the field's validation
// message, so this rewords that.
fn explain_refusals(field: HTMLInputElement, wanted: Wanted) {
  field.on_change(_ => {
    if field.validity.valid { return }
    field.set_custom_validity("Write {wanted.range}, with two decimals at most.")
  })
}
