import ./fixtures {
  churn, first, put, second, separator, skimming_sheet, split, tank_of, vat, weight_of,
}

test "the milk is followed through cream to butter, and through the vat to curd" {
  // Half of the milk has 20 kg of fat, which makes 50 kg of cream and 25 kg of butter.
  flow = follow(skimming_sheet(none), Map())
  expect weight_of(flow, first(separator)) == 50
  expect weight_of(flow, first(churn)) == 25
  expect flow.input_of(vat) == Stream { fat: 20_000_000, protein: 29_062_500, serum: 900_937_500 }

  // (18 + 21.797) × 1.09 × 2
  expect weight_of(flow, first(vat)) == 86.76
  expect weight_of(flow, second(vat)) == 863.24
}

test "cream that's poured back is no longer there to churn" {
  var sheet = skimming_sheet(none)
  expect sheet.link(first(separator), vat) is none
  flow = follow(sheet, Map())
  expect flow.input_of(vat) == Stream.tested(1000, 4, 3)
  expect flow.input_of(churn).is_empty()
}

test "a box that was drawn last can pour into one that was drawn first" {
  var sheet = skimming_sheet(none)
  evening = put(edit sheet, tank_of(200))
  expect sheet.link(first(evening), fixtures.tank) is none
  expect follow(sheet, Map()).input_of(split) == Stream.tested(1200, 4, 3)
}
