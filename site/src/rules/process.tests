const milk = Stream.tested(1000, 4, 3)

// The weight, fat and protein in kilograms.
fn figures(stream: Stream) -> Text {
  [stream.weight(), stream.fat, stream.protein].map(it => "{units.kilograms(it)}").join(" ")
}

test "a split draws off a share, a weight or what the sheet worked out" {
  expect figures(Process.split(:share(30)).run(milk, 0).from(:first)) == "300.00 12.00 9.00"
  expect figures(Process.split(:weight(50)).run(milk, 0).from(:second)) == "950.00 38.00 28.50"
  worked_out = Process.split(:for_target).run(milk, fully_open / 4)
  expect figures(worked_out.from(:first)) == "250.00 10.00 7.50"
}

test "a split can't draw off more than reaches it" {
  outcome = Process.split(:weight(1200)).run(milk, 0)
  expect outcome.first == milk and outcome.second == Stream {}
}

test "a separator makes cream of the chosen richness" {
  // 990 kg is left after the loss, with 39.6 kg of fat. 95% of that is 37.62, and 37.62 / 0.4 is
  // 94.05. The 56.43 kg of liquid in it is 3 parts protein in 96.
  outcome = Process.separator(Skimming { richness: 40, fat_recovery: 95, loss: 1 }).run(milk, 0)
  expect figures(outcome.lost) == "10.00 0.40 0.30"
  expect figures(outcome.from(:first)) == "94.05 37.62 1.76"
  expect figures(outcome.from(:second)) == "895.95 1.98 27.94"
}

test "a separator can't thin cream that's already richer than its setting" {
  separator = Process.separator(Skimming { richness: 20, fat_recovery: 100, loss: 0 })
  cream = Stream.tested(10, 40, 2)
  expect separator.run(cream, 0).first == cream
}

test "a vat follows Van Slyke's formula" {
  // (36 + 22.5) × 1.09 / (1 − 0.5) is 127.53.
  rates = Curdling { fat_recovery: 90, protein_recovery: 75, moisture: 50, loss: 0 }
  outcome = Process.vat(rates, none).run(milk, 0)
  expect figures(outcome.from(:first)) == "127.53 36.00 22.50"
  expect figures(outcome.from(:second)) == "872.47 4.00 7.50"
}

test "a kettle and a cave lose only water" {
  rates = Curdling { fat_recovery: 90, protein_recovery: 75, moisture: 50, loss: 3 }
  expect figures(Process.kettle(rates).run(milk, 0).lost) == "30.00 0.00 0.00"
  curd = Stream.tested(100, 30, 25)
  expect figures(Process.cave(10).run(curd, 0).from(:first)) == "90.00 30.00 25.00"
  expect figures(Process.cave(80).run(curd, 0).from(:first)) == "55.00 30.00 25.00"
}

test "any settings work on any milk" (process: Process, supply: Supply, opening: Opening) {
  input = Process.tank(supply).supply()
  expect process.run(input, opening).total() == input
}
