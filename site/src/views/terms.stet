// The words for a separator, churn, vat, kettle or cave, on its card and in Past makes.
import ../rules/kinds { Kind }

// What leaves by its first outlet.
pub table made(kind: Kind) -> Str {
  :separator => "cream"
  :churn     => "butter"
  :vat       => "curd"
  :kettle    => "ricotta"
  else       => "cheese"
}

// The caption of the one rate that weighing that can settle.
pub fn rate(kind: Kind) -> Text {
  match kind {
    :separator | :churn => "Fat in the {made(kind)}"
    :vat | :kettle => "Moisture in the {made(kind)}"
    else => "Weight lost by drying"
  }
}
