import ./fixtures { churn, first, second, separator, skimming_sheet, split, vat }

// The plan skims 500 kg, for 50 kg of cream, 25 kg of butter and 86.76 kg of curd.
fn review_of(weights: [(Outlet, Kilograms)]) -> Review {
  var sheet = skimming_sheet(none)
  for (outlet, weight) in weights { sheet.weigh(outlet, weight) }
  Review.of(sheet, Plan.of(sheet))
}

test "light butter from light cream is put down to the separator" {
  review = review_of([(first(separator), 44), (first(churn), 22)])
  expect review.readings.map(it => "{it.inherited()} {it.slip()}") == ["0.00 -6.00", "-3.00 0.00"]
  expect review.worst()?.outlet == first(separator)
  expect review.unaccounted.is_empty()
}

test "the worst slip is the largest for its size" {
  review = review_of([(first(vat), 82.76), (first(churn), 23)])
  expect review.worst()?.outlet == first(churn) and review.worst()?.slip_percent() == 8
}

test "a weight within one percent hasn't slipped" {
  expect review_of([(first(churn), 24.75)]).readings[0].verdict() == :close
  expect review_of([(first(churn), 24.74)]).readings[0].verdict() == :under
  expect review_of([(first(churn), 25.26)]).readings[0].verdict() == :over
  expect review_of([(first(churn), 30)]).worst() is none
}

test "what wasn't drawn off is expected down the other line" {
  // All 1,000 kg reaches the vat.
  review = review_of([(first(split), 0), (first(vat), 127.53)])
  expect review.reading(first(vat))?.expected == 127.53
}

test "weights that don't add up leave a named difference" {
  expect review_of([(first(separator), 50), (second(separator), 443)]).unaccounted.get(separator)
    == 7
  expect review_of([(first(separator), 520)]).unaccounted.get(separator) == -20
}

test "milk that was skimmed against the plan still makes cream" {
  var sheet = skimming_sheet(1.5)
  sheet.weigh(first(split), 100)
  sheet.weigh(first(separator), 10)
  expect Review.of(sheet, Plan.of(sheet)).reading(first(separator))?.expected == 10
}
