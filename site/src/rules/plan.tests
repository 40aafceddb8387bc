import ./fixtures {
  churn, empty_sheet, first, plan_of, put, separator, skimming_sheet, split, tank, tank_of, vat,
  vat_for, vats_in_a_row, vats_of, weight_of,
}
import ./process { Supply }
import ./recipes { Recipe }

test "a target says how much to skim, and how much butter that leaves" {
  // Skimming a share x leaves 40 − 40x kg of fat and 30 − 1.875x of protein. Those are equal when x
  // is 10 / 38.125.
  plan = plan_of(skimming_sheet(1))
  expect weight_of(plan.flow, first(split)) == 262.30
  expect weight_of(plan.flow, first(separator)) == 26.23
  expect weight_of(plan.flow, first(churn)) == 13.11
  expect plan.splits_for(vat) == [split] and plan.served_by(split) == vat
}

test "a target that's richer than the milk skims nothing, and says how much fat is short" {
  sheet = skimming_sheet(1.5)
  plan = plan_of(sheet)
  expect weight_of(plan.flow, first(split)) == 0
  expect plan.shortage(sheet, vat) == Shortage.fat(5_000_000)
}

test "a split that's set by hand isn't moved for a target" {
  var sheet = skimming_sheet(1)
  sheet.adjust(split, :split(:share(0)))
  expect plan_of(sheet).shortage(sheet, vat) == Shortage.protein(10_000_000)
}

test "a split that only tops up the vat isn't shut to reach a target" {
  var sheet = empty_sheet()
  put(edit sheet, tank_of(1000))
  put(edit sheet, :split(:for_target), from: [first(tank)])
  only_vat = put(edit sheet, vat_for(1), from: [first(split)])
  plan = plan_of(sheet)
  expect plan.duties.is_empty() and weight_of(plan.flow, first(split)) == 500
  expect plan.shortage(sheet, only_vat) == Shortage.protein(5_000_000)
}

test "a split that asks for too much says by how much" {
  var sheet = skimming_sheet(none)
  sheet.adjust(split, :split(:weight(1000)))
  expect plan_of(sheet).overdraft(sheet, split) is none
  sheet.adjust(split, :split(:weight(1030)))
  expect plan_of(sheet).overdraft(sheet, split) == 30_000_000
}

test "two vats that share both their cream and their skim milk each reach their target" {
  rows: List<List<units.Ratio>> = [[1, 2], [2, 1], [1.25, 1.4], [0.3, 4]]
  sheet = vats_in_a_row(rows[each(0..4)])
  plan = plan_of(sheet)
  expect vats_of(sheet).map(id => plan.shortage(sheet, id)) == [none, none]
}

test "skimming reaches any target that's leaner than the milk" (
  kilos: u16,
  fat: u8,
  protein: u8,
  percent: u8,
) {
  supply = Supply {
    weight: units.Hundredths(Int(kilos) + 1),
    fat: units.Hundredths.units(200 + 3 * Int(fat)),
    protein: units.Hundredths.units(200 + 2 * Int(protein)),
  }

  wanted = units.Hundredths.units(max(1, supply.fat.units * (percent % 101) / supply.protein.units))
  var sheet = skimming_sheet(wanted)
  sheet.adjust(tank, :tank(supply))
  expect plan_of(sheet).flow.input_of(vat).fat_to_protein() == wanted
}

test "a measured weight changes no prediction" {
  var sheet = skimming_sheet(1)
  sheet.weigh(first(split), 300)
  expect plan_of(sheet) == plan_of(skimming_sheet(1))
}

test "nor do any weights on any recipe" (recipe: Recipe, weights: [units.Kilograms?; 20]) {
  var sheet = recipe.sheet(empty_sheet().day)
  plan = plan_of(sheet)
  for at, line in plan.flow.lines { sheet.weigh(line.outlet, weights[at % weights.size]) }
  expect plan_of(sheet) == plan
}
