// What a field for a number says when it refuses an entry.
import browser

// There's a row for each type of number that the rules ask for.
pub table Wanted | range: Str {
  kilograms      | "a weight from 0 to 100,000 kg"
  percent        | "a percentage from 0 to 100"
  content        | "a percentage from 0 to 50"
  richness       | "a percentage from 1 to 100"
  moisture       | "a percentage from 0 to 95"
  ratio          | "a ratio from 0.01 to 50"
}

// The field's type decides what's accepted, but outside a form Stet says only "This isn't valid."
// Its notice quotes the field's validation message, so this rewords that.
pub fn explain(field: HTMLInputElement, wanted: Wanted) {
  field.on_change(_ => {
    if field.validity.valid { return }
    field.set_custom_validity("Write {wanted.range}, with two decimals at most.")
  })
}
