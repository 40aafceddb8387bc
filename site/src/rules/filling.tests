import ./fixtures {
  day, empty_sheet, first, named, plan_of, put, second, tank, tank_of, tomme_on, vat_for,
}
import ./links { Outlet }
import ./process { Supply }
import ./recipes { Recipe }
import ./review { Review }
import ./units { Hundredths }

fn press(edit sheet: Sheet) -> Int { fill_rest(edit sheet, plan_of(sheet).openings) }

fn blanks_of(sheet: Sheet, names: [Str]) -> Text {
  outlets = names.flat_map(name => [first(named(sheet, name)), second(named(sheet, name))])
  outlets
    .filter(outlet => sheet.has_outlet(outlet))
    .map(outlet => sheet.written(outlet).map(number => "{number}") else "empty")
    .join(" ")
}

const upper: List<Str> = ["Morning milk", "Milk to skim", "Separator", "Churn"]
const lower: List<Str> = ["Tomme vat", "Cave", "Whey kettle"]

test "an empty sheet gets its predictions, and then has nothing to fill" {
  var sheet = tomme_on(1)
  expect can_fill(sheet, plan_of(sheet).openings) and press(edit sheet) == 12
  expect blanks_of(sheet, upper) == "600.00 130.31 469.69 13.45 116.60 6.43 6.89"
  expect blanks_of(sheet, lower) == "66.44 516.92 61.13 16.89 489.69"
  expect not can_fill(sheet, plan_of(sheet).openings)
}

test "light curd gives light cheese, and more whey" {
  var sheet = tomme_on(1, [("Tomme vat", 64.1)])
  expect press(edit sheet) == 11
  expect blanks_of(sheet, upper) == "600.00 130.31 469.69 13.45 116.60 6.43 6.89"
  expect blanks_of(sheet, lower) == "64.10 519.26 58.97 16.96 491.91"
}

test "a short tank makes every line light" {
  var sheet = tomme_on(1, [("Morning milk", 560)])
  expect press(edit sheet) == 11
  expect blanks_of(sheet, upper) == "560.00 121.62 438.38 12.55 108.82 6.00 6.43"
  expect blanks_of(sheet, lower) == "62.01 482.46 57.05 15.76 457.05"
}

test "either line of a split gets what the other left" {
  var sheet = tomme_on(1)
  split = named(sheet, "Milk to skim")
  if each(false, true) { sheet.weigh(first(split), 120) } else { sheet.weigh(second(split), 480) }
  expect press(edit sheet) == 11
  expect blanks_of(sheet, ["Milk to skim", "Separator"]) == "120.00 480.00 12.39 107.37"
  expect sheet.written(first(named(sheet, "Tomme vat"))) == 67.26
}

test "light whey is no reason for more curd, nor for more cheese" {
  var sheet = tomme_on(1)
  sheet.weigh(second(named(sheet, "Tomme vat")), 500)
  expect press(edit sheet) == 11
  expect blanks_of(sheet, lower) == "66.44 500.00 61.12 16.33 473.67"
}

test "what's left is never less than nothing" {
  var sheet = tomme_on(1, [("Tomme vat", 645)])
  expect press(edit sheet) == 11
  expect blanks_of(sheet, lower) == "645.00 0.00 593.40 0.00 0.00"
}

test "a figure follows from the earlier figures, though the milk has changed since" {
  var sheet = tomme_on(1, [("Tomme vat", 64.1)])
  _ = press(edit sheet)
  sheet.adjust(tank, :tank(Supply { weight: 650, fat: 4.2, protein: 3.35 }))
  sheet.weigh(second(named(sheet, "Tomme vat")), none)
  expect press(edit sheet) == 1
  expect blanks_of(sheet, lower) == "64.10 519.26 58.97 16.96 491.91"
}

test "a line over 100,000 kg stays empty, and the lines below it follow from all of it" {
  var sheet = empty_sheet()
  (full, drop) = (put(edit sheet, tank_of(100_000)), put(edit sheet, tank_of(0.01)))
  both = put(edit sheet, tank_of(0), from: [first(full), first(drop)])
  split = put(edit sheet, :split(:weight(50_000)), from: [first(both)])
  expect press(edit sheet) == 4
  expect sheet.written(first(full)) == 100_000 and sheet.written(first(both)) is none
  expect sheet.written(second(split)) == 50_000.01
  expect not can_fill(sheet, Map())
}

test "a sheet with no lines has nothing to fill, and a box that nothing reaches gets 0" {
  var sheet = empty_sheet()
  expect not can_fill(sheet, Map())
  put(edit sheet, vat_for(1))
  expect press(edit sheet) == 2 and blanks_of(sheet, ["Vat"]) == "0.00 0.00"
}

// A slow model of the rules in README.md. It follows the whole sheet afresh for each blank.
fn slowly_filled(take sheet: Sheet, openings: Openings) -> Map<Outlet, Kilograms> {
  before = copy sheet.weighed
  for line in flow.follow(sheet, openings).lines {
    if before.has(line.outlet) { continue }
    Outlet { station, side } = line.outlet
    made = actual.follow(sheet, openings).step(station)?.outcome else panic("no such box")
    (own, other) = (made.from(side).weight(), made.from(side.other()).weight())
    var weight: Int = own
    if before.get(Outlet { station, side: side.other() }) is some(number)
        and number != units.kilograms(other)
        and (side == :second or sheet.stations[station].process is :split(_)) {
      weight = max(0, own + other - number.units * 10_000)
    }

    if weight < 100_000_005_000 { sheet.weigh(line.outlet, units.kilograms(weight)) }
  }

  sheet.weighed
}

// A blank starts with some percentage of its prediction, as a weight or as an earlier figure.
type Start = empty | weight(percent: u8) | figure(percent: u8)

fn started(recipe: Recipe, milk: Kilograms, starts: [Start]) -> Sheet {
  var sheet = recipe.sheet(day(1))
  sheet.adjust(tank, :tank(Supply { weight: milk, fat: 4.2, protein: 3.35 }))
  for at, line in plan_of(sheet).flow.lines {
    :weight(percent) | :figure(percent) = starts[at] else continue
    number = Kilograms.of(units.kilograms(line.stream.weight() * percent / 100)) else continue
    if starts[at] is :weight(_) {
      sheet.weigh(line.outlet, number)
    } else {
      sheet.fill(line.outlet, number)
    }
  }

  sheet
}

test "it agrees with filling one blank at a time, and one press is enough" (
  recipe: Recipe,
  milk: Kilograms,
  starts: [Start; 20],
) {
  var sheet = started(recipe, milk, starts), as_weighed = copy sheet
  for outlet, figure in sheet.filled { as_weighed.weigh(outlet, figure) }
  openings = plan_of(sheet).openings
  expected = slowly_filled(copy as_weighed, openings)
  expect fill_rest(edit sheet, openings) == expected.size - as_weighed.weighed.size
  expect expected.all((outlet, number) => sheet.written(outlet) == number)
  expect not can_fill(sheet, openings)
}

test "rounding never builds up: any figure that's cleared comes back as its prediction" (
  recipe: Recipe,
  milk: u16,
  is_cleared: [Bool; 20],
) {
  var sheet = started(recipe, Hundredths.units(milk), List.filled(20, Start.empty))
  plan = plan_of(sheet)
  _ = fill_rest(edit sheet, plan.openings)
  for at, line in plan.flow.lines {
    if is_cleared[at] { sheet.weigh(line.outlet, none) }
  }

  _ = fill_rest(edit sheet, plan.openings)
  for line in plan.flow.lines {
    expect sheet.written(line.outlet) == units.kilograms(line.stream.weight())
  }
}

test "filling changes no prediction, and finds or hides no slip" (
  recipe: Recipe,
  milk: u16,
  starts: [Start; 20],
) {
  var sheet = started(recipe, Hundredths(milk), starts)
  (plan, review) = (plan_of(sheet), Review.of(sheet, plan_of(sheet)))
  _ = fill_rest(edit sheet, plan.openings)
  expect plan_of(sheet) == plan and Review.of(sheet, plan) == review
}
