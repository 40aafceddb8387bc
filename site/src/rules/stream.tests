test "a test result becomes weights of fat and protein" {
  milk = Stream.tested(200, 4, 3.25)
  expect milk == Stream { fat: 8_000_000, protein: 6_500_000, serum: 185_500_000 }
  expect milk.percent(:fat) == 4 and milk.percent(:protein) == 3.25
  expect milk.fat_to_protein() == 1.23
}

test "pouring cream into skim milk averages them by weight" {
  blend = total([Stream.tested(90, 0, 3.5), Stream.tested(10, 40, 2)])
  expect blend == Stream.tested(100, 4, 3.35)
}

test "a share has the same make-up, and leaves the rest" {
  milk = Stream.tested(200, 4, 3.25)
  expect milk.share(25) == Stream.tested(50, 4, 3.25)
  expect milk.without(milk.share(25)) == Stream.tested(150, 4, 3.25)
}

test "nothing has no percentages and no ratio" {
  nothing = Stream {}
  expect nothing.percent(:fat) is none and nothing.fat_to_protein() is none
}
