import ./fixtures { churn, first, second, separator, skimming_sheet, split, tank, vat }
import ./units { Kilograms }

// The plan skims 500 kg, for 50 kg of cream that has 20 of fat and 0.9375 of protein.
fn followed(outlet: Outlet, weight: Kilograms, light_cream: LightCream) -> Flow {
  var sheet = skimming_sheet(none)
  sheet.weigh(outlet, weight)
  follow(sheet, Map(), light_cream)
}

test "light cream is less of the same, unless it's taken to be thicker" {
  expect followed(first(separator), 40, :less).input_of(churn)
    == Stream { fat: 16_000_000, protein: 750_000, serum: 23_250_000 }
  expect followed(first(separator), 40, :thicker).input_of(churn)
    == Stream { fat: 20_000_000, protein: 625_000, serum: 19_375_000 }
}

test "thick cream has no more fat than it weighs" {
  expect followed(first(separator), 15, :thicker).input_of(churn) == Stream { fat: 15_000_000 }
  expect followed(first(separator), 0, :thicker).input_of(churn).is_empty()
}

test "cream that wasn't weighed is as it should be, whatever the skim milk weighed" (
  skim: Kilograms,
  light_cream: LightCream,
) {
  expect followed(second(separator), skim, light_cream).input_of(churn)
    == Stream { fat: 20_000_000, protein: 937_500, serum: 29_062_500 }
}

test "no other line is thicker, and nor is cream that isn't light" {
  weights: List<(Outlet, Kilograms)> = [
    (first(tank), 900),
    (first(split), 400),
    (first(separator), 50),
    (first(separator), 60),
    (second(separator), 440),
    (first(vat), 80),
    (first(churn), 22),
  ]
  for (outlet, weight) in weights {
    expect followed(outlet, weight, :thicker) == followed(outlet, weight, :less)
  }
}
