const milk = Stream.tested(1000, 4, 3)

// The weight, fat and protein in kilograms.
fn amounts(stream: Stream) -> Text {
  [stream.weight(), stream.fat, stream.protein].map(it => "{units.kilograms(it)}").join(" ")
}

test "a split draws off a share, a weight or what the sheet worked out" {
  expect amounts(Process.split(:share(30)).run(milk, 0).from(:first)) == "300.00 12.00 9.00"
  expect amounts(Process.split(:weight(50)).run(milk, 0).from(:second)) == "950.00 38.00 28.50"
  worked_out = Process.split(:for_target).run(milk, fully_open / 4)
  expect amounts(worked_out.from(:first)) == "250.00 10.00 7.50"
}

test "a split can't draw off more than reaches it" {
  outcome = Process.split(:weight(1200)).run(milk, 0)
  expect outcome.first == milk and outcome.second == Stream {}
}

test "a separator makes cream of the chosen richness" {
  // 990 kg is left after the loss, with 39.6 kg of fat. 95% of that is 37.62, and 37.62 / 0.4 is
  // 94.05. The 56.43 kg of liquid in it is 3 parts protein in 96.
  outcome = Process.separator(Skimming { richness: 40, fat_recovery: 95, loss: 1 }).run(milk, 0)
  expect amounts(outcome.lost) == "10.00 0.40 0.30"
  expect amounts(outcome.from(:first)) == "94.05 37.62 1.76"
  expect amounts(outcome.from(:second)) == "895.95 1.98 27.94"
}

test "a separator can't thin cream that's already richer than its setting" {
  separator = Process.separator(Skimming { richness: 20, fat_recovery: 100, loss: 0 })
  cream = Stream.tested(10, 40, 2)
  expect separator.run(cream, 0).first == cream
}

test "a vat follows Van Slyke's formula" {
  // (36 + 22.5) × 1.09 / (1 − 0.5) is 127.53.
  rates = Curdling { fat_recovery: 90, protein_recovery: 75, moisture: 50, loss: 0 }
  outcome = Process.vat(rates, none).run(milk, 0)
  expect amounts(outcome.from(:first)) == "127.53 36.00 22.50"
  expect amounts(outcome.from(:second)) == "872.47 4.00 7.50"
}

test "curd from cream follows it too, until the liquid runs out" {
  // (36 + 1.5) × 1.09 is 40.875 kg of solids. The cream has only 58 kg of liquid to add to 37.5.
  cases: List<(Moisture, Str, Str)> = [
    (50, "81.75 36.00 1.50", "18.25 4.00 0.50"),
    (57, "95.06 36.00 1.50", "4.94 4.00 0.50"),
    (58, "95.50 36.00 1.50", "4.50 4.00 0.50"),
    (95, "95.50 36.00 1.50", "4.50 4.00 0.50"),
  ]
  (moisture, curd, whey) = cases[each(0..cases.size)]
  rates = Curdling { fat_recovery: 90, protein_recovery: 75, moisture, loss: 0 }
  outcome = each(Process.vat(rates, none), Process.kettle(rates)).run(Stream.tested(100, 40, 2), 0)
  expect amounts(outcome.from(:first)) == curd and amounts(outcome.from(:second)) == whey
}

// Van Slyke's formula in milligrams, from what's left after the box's loss.
fn expect_van_slyke(process: Process, rates: Curdling, input: Stream) {
  loss = F64(rates.loss) / 100.0
  (left, liquid) = if process is :vat(_, _) {
    (1.0 - loss, F64(input.serum) * (1.0 - loss))
  } else {
    (1.0, max(0.0, F64(input.serum) - F64(input.weight()) * loss))
  }

  fat = F64(input.fat) * left * F64(rates.fat_recovery) / 100.0
  protein = F64(input.protein) * left * F64(rates.protein_recovery) / 100.0
  by_formula = (fat + protein) * 1.09 / (1.0 - F64(rates.moisture) / 100.0)
  curd = process.run(input, 0).from(:first)

  // A milligram of solids that's rounded away holds up to 19 of water.
  expect (F64(curd.fat) - fat).abs() < 2.0 and (F64(curd.protein) - protein).abs() < 2.0
  expect (F64(curd.weight()) - min(by_formula, fat + protein + liquid)).abs() < 100.0
}

test "curd and ricotta follow the formula at any rates, from whey to heavy cream" (
  rates: Curdling,
  supply: Supply,
) {
  whey_to_cream: List<(Content, Content)> = [(0.3, 0.9), (4, 3), (18, 2.7), (40, 2), (50, 1.5)]
  for (fat, protein) in whey_to_cream + [(supply.fat, supply.protein)] {
    for process in [Process.vat(rates, none), Process.kettle(rates)] {
      expect_van_slyke(process, rates, Stream.tested(supply.weight, fat, protein))
    }
  }
}

test "a kettle and a cave lose only water" {
  rates = Curdling { fat_recovery: 90, protein_recovery: 75, moisture: 50, loss: 3 }
  expect amounts(Process.kettle(rates).run(milk, 0).lost) == "30.00 0.00 0.00"
  curd = Stream.tested(100, 30, 25)
  expect amounts(Process.cave(10).run(curd, 0).from(:first)) == "90.00 30.00 25.00"
  expect amounts(Process.cave(80).run(curd, 0).from(:first)) == "55.00 30.00 25.00"
}

test "any settings work on any milk" (process: Process, supply: Supply, opening: Opening) {
  input = Process.tank(supply).supply()
  expect process.run(input, opening).total() == input
}
