import ./fixtures {
  churn, empty_sheet, first, plan_of, put, second, separator, skimming_sheet, split, tank, tank_of,
  vat,
}
import ./kinds { Kind }
import ./process { Supply }
import ./recipes { Recipe }

// The plan skims 500 kg, for 50 kg of cream, 25 kg of butter and 86.76 kg of curd.
fn review_of(weights: [(Outlet, Kilograms)]) -> Review {
  var sheet = skimming_sheet(none)
  for (outlet, weight) in weights { sheet.weigh(outlet, weight) }
  Review.of(sheet, plan_of(sheet))
}

test "light butter from light cream is put down to the separator" {
  review = review_of([(first(separator), 44), (first(churn), 22)])
  expect review.readings.map(it => "{it.inherited()} {it.slip()}") == ["0.00 -6.00", "-3.00 0.00"]
  expect review.worst()?.outlet == first(separator)
  expect review.unaccounted.is_empty()
}

test "the worst slip is the largest for its size" {
  review = review_of([(first(vat), 82.76), (first(churn), 23)])
  expect review.worst()?.outlet == first(churn) and review.worst()?.slip_percent() == 8
}

test "a weight within one percent hasn't slipped" {
  expect review_of([(first(churn), 24.75)]).readings[0].verdict() == :close
  expect review_of([(first(churn), 24.74)]).readings[0].verdict() == :under
  expect review_of([(first(churn), 25.26)]).readings[0].verdict() == :over
  expect review_of([(first(churn), 30)]).worst() is none
}

test "what wasn't drawn off is expected down the other line" {
  // All 1,000 kg reaches the vat.
  review = review_of([(first(split), 0), (first(vat), 127.53)])
  expect review.reading(first(vat))?.expected == 127.53
}

test "weights that don't add up leave a named difference" {
  expect review_of([(first(separator), 50), (second(separator), 443)]).unaccounted.get(separator)
    == 7
  expect review_of([(first(separator), 520)]).unaccounted.get(separator) == -20
}

test "milk that was skimmed against the plan still makes cream" {
  var sheet = skimming_sheet(1.5)
  sheet.weigh(first(split), 100)
  sheet.weigh(first(separator), 10)
  expect Review.of(sheet, plan_of(sheet)).reading(first(separator))?.expected == 10
}

test "heavy cream has the skim milk that's missing beside it, and a heavy tank has more milk" {
  // The 50 kg of cream has 20 of fat and 0.9375 of protein, and skim milk is 3.125% protein.
  thin = review_of([(first(separator), 60)]).actual.stream_from(first(separator))
  expect (thin.fat, thin.protein) == (20_000_000, 1_250_000)
  expect review_of([(first(tank), 1200), (first(churn), 30)]).reading(first(churn))?.expected == 30
  expect review_of([(first(split), 600), (first(churn), 30)]).reading(first(churn))?.expected == 30
}

const makers: List<Kind> = [:separator, :vat, :kettle, :churn]
const only_box = 1

// A tank pours into one box. Its first line is `gain` over its prediction, and its two lines
// together lack `lost`. There's no review if a weight would be below zero.
fn review_of_box(kind: Kind, milk: Kilograms, gain: Hundredths, lost: Hundredths) -> Review? {
  var sheet = empty_sheet()
  put(edit sheet, tank_of(milk))
  put(edit sheet, kind.usual_process(), from: [first(tank)])
  plan = plan_of(sheet)
  predicted = plan.flow.stream_from(first(only_box)).weight()
  both = units.kilograms(predicted + plan.flow.stream_from(second(only_box)).weight())
  made = try Kilograms.of(units.kilograms(predicted) + gain)
  sheet.weigh(first(only_box), made)
  sheet.weigh(second(only_box), try Kilograms.of(both - made - lost))
  Review.of(sheet, plan)
}

test "a box that made enough, with nothing unaccounted for, hasn't slipped" (milk: u16, gain: u8) {
  for kind in makers {
    review = review_of_box(kind, Hundredths.units(milk), Hundredths.units(gain), 0) else continue
    expect review.worst() is none

    // A total that ends in exactly 5 grams is weighed 5 over, which rounds to a gain of 10.
    expect review.unaccounted.all((_, amount) => amount == -0.01)
  }
}

test "rounding alone doesn't make a small batch slip" {
  for kind in makers {
    for milk in 1..200 {
      for gain in 0..2 {
        review = review_of_box(kind, Hundredths.units(milk), Hundredths.units(gain), 0)
        expect review?.worst() is none
      }
    }
  }
}

test "what's still missing after a gain has slipped if it's over one percent" (gain: u8) {
  for kind in makers {
    expected = review_of_box(kind, 1000, 0, 0)?.readings[1].expected else panic("no review")
    allowed = Hundredths.units(expected.units / 100)
    expect review_of_box(kind, 1000, Hundredths(gain), allowed)?.worst() is none
    worst = review_of_box(kind, 1000, Hundredths(gain), allowed + 0.01)?.worst()
    expect worst?.outlet == second(only_box) and worst?.net_slip() == -allowed - 0.01
  }
}

test "a light line with no gain beside it has slipped by all that it lacks" {
  // Heavy skim milk is no gain, and nor is a light line from a split, or cream that wasn't weighed.
  expect review_of([(first(separator), 44), (second(separator), 456)]).worst()?.net_slip() == -6
  expect review_of([(first(split), 499), (second(split), 480)]).worst()?.net_slip() == -20
  expect review_of([(second(separator), 440)]).worst()?.net_slip() == -10
  expect review_of([(first(separator), 49), (second(separator), 400)]).worst()?.net_slip() == -50
}

test "either line of a split has slipped by what's missing after the other's gain" (gain: u8) {
  (light, heavy) = each((first(split), second(split)), (second(split), first(split)))
  (more, less) = (500 + Hundredths(gain), 500 - Hundredths(gain))
  expect review_of([(light, less)]).worst() is none
  expect review_of([(heavy, more), (light, less - 5)]).worst() is none
  worst = review_of([(heavy, more), (light, less - 5.01)]).worst()
  expect worst?.outlet == light and worst?.net_slip() == -5.01
}

test "the worst slip is chosen after the gains are counted" {
  // The buttermilk is 20% light, of which 4% is still missing. The curd is 4.61% light.
  review = review_of([(first(churn), 29), (second(churn), 20), (first(vat), 82.76)])
  expect review.reading(second(churn))?.verdict() == Verdict.under
  expect review.worst()?.outlet == first(vat)
}

test "one light weight, on any line of any recipe but a split's, is the slip that's found" {
  for recipe in Recipe.all {
    blank = recipe.sheet(empty_sheet().day)
    plan = plan_of(blank)
    for line in plan.flow.lines {
      planned = units.kilograms(line.stream.weight())
      var sheet = copy blank
      sheet.weigh(line.outlet, Hundredths.units(planned.units * 98 / 100))
      worst = Review.of(sheet, plan).worst()
      if sheet.stations[line.outlet.station].kind() == :split {
        expect worst is none
      } else {
        expect worst?.outlet == line.outlet and worst?.expected == planned
      }
    }
  }
}

test "a short tank makes every weight light, and is blamed for all of them" {
  var sheet = Recipe.tomme.sheet(empty_sheet().day)
  plan = plan_of(sheet)
  for line in plan.flow.lines {
    sheet.weigh(line.outlet, units.kilograms(line.stream.weight() * 9 / 10))
  }

  readings = Review.of(sheet, plan).readings
  expect readings[0].outlet == first(tank) and readings[0].verdict() == :under
  expect readings.size == 12 and readings[1..].all(reading => reading.verdict() == :inherited)
}

test "whichever lines weigh just their predictions, every one is right" (
  recipe: Recipe,
  milk: u16,
  is_left_blank: [Bool; 20],
) {
  var sheet = recipe.sheet(empty_sheet().day)
  sheet.adjust(tank, :tank(Supply { weight: Hundredths.units(milk), fat: 4.2, protein: 3.35 }))
  plan = plan_of(sheet)
  for at, line in plan.flow.lines {
    if not is_left_blank[at] {
      sheet.weigh(line.outlet, units.kilograms(line.stream.weight()))
    }
  }

  review = Review.of(sheet, plan)
  expect review.readings.all(it => it.verdict() == :close and it.slip() == 0)
  expect review.unaccounted.is_empty()
}
