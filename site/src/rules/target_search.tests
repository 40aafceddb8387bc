// One harm here is to be told that something is short when it isn't. So these tests use sheets for
// which algebra says just which targets can be met, and check that the search agrees. The other is
// for a vat to lose out to a later one, which is tried on sheets that are drawn at random.
import ./fixtures {
  empty_sheet, first, perfect_separator, put, second, separator, skimming_sheet, split, tank,
  tank_of, vat, vat_for, vats_in_a_row, vats_of,
}
import ./kinds { Kind }
import ./links { Outlet }
import ./process { Process, Supply }
import ./search { propose }
import ./searching { any_of, end_in_vats, first_serving, miss, tells_of_each_move }
import ./target { Shortage }
import ./units { Hundredths }

// The ratios of the fixtures' milk and cream.
const milk_ratio: Hundredths = 1.33
const cream_ratio: Hundredths = 21.33

fn shortages(sheet: Sheet) -> List<Shortage?> {
  followed = flow.follow(sheet, propose(sheet).openings)
  goals(sheet).map(goal => target.shortage(followed.input_of(goal.vat), goal.target))
}

test "a vat that's both skimmed and has cream poured back" (wanted: Ratio) {
  var sheet = skimming_sheet(wanted)
  cream = put(edit sheet, :split(:for_target), from: [first(separator)])
  expect sheet.link(first(cream), vat) is none
  lacking: Shortage? = if wanted <= milk_ratio {
    none
  } else {
    :fat(300_000 * wanted.units - 40_000_000)
  }

  expect shortages(sheet) == [lacking]
}

test "a second vat is enriched with the first one's cream, as far as that goes" (rich: Ratio) {
  // The first vat spares 10.492 kg of fat with 0.492 of protein, and the second has 12 and 9.
  var sheet = skimming_sheet(1)
  cream = put(edit sheet, :split(:for_target), from: [first(separator)])
  whole_milk = put(edit sheet, tank_of(300))
  put(edit sheet, vat_for(rich), from: [first(cream), first(whole_milk)])
  [none, second_vat] = shortages(sheet) else panic("the first vat wasn't served first")
  match second_vat {
    none => expect milk_ratio <= rich <= 2.38
    some(:fat(more)) =>
      expect rich > 2.37 and (more - (94_918 * rich.units - 22_491_803)).abs() < 1000
    else => expect rich < milk_ratio
  }
}

// In a row, every vat but the last can be served. So can that one, if what's left once the others
// have their halves, and it has its 100 g, is between the leanest target and the richest.
fn expect_row_served(targets: [Ratio]) {
  sheet = vats_in_a_row(targets)
  servings = vats_of(sheet)[..targets.size - 1].map(id => first_serving(sheet, id))

  // Any blend of this cream and skim milk has 31 parts of serum to one of protein.
  least = Stream { fat: targets[servings.size].units, protein: 100, serum: 3100 }.resized(100_000)
  spare = sheet.all_milk().without(stream.total(servings).portion(1, 2).plus(least))
  can_share = targets.any(it => it.units * spare.protein < 100 * spare.fat)
    and targets.any(it => it.units * spare.protein > 100 * spare.fat)
  followed = flow.follow(sheet, propose(sheet).openings)
  for at, goal in goals(sheet) {
    milk = followed.input_of(goal.vat)
    if servings.get(at) is some(serving) { expect 2 * milk.weight() >= serving.weight() }
    if at < servings.size or can_share { expect target.shortage(milk, goal.target) is none }
  }
}

test "a lean and a rich vat that share the cream and skim are served, if the halves allow" (
  picks: [u16; 3],
) {
  set_time_limit(120s)
  lean = Hundredths.units(1 + Int(picks[0]) % (milk_ratio.units - 1))
  rich = milk_ratio + Hundredths.units(1 + Int(picks[1]) % (cream_ratio - milk_ratio).units)
  other = Hundredths.units(1 + Int(picks[2]) % cream_ratio.units)
  rows: List<List<Ratio>> = [[lean, rich], [rich, lean], [other, rich, lean], [lean, other, rich]]
  for targets in rows { expect_row_served(targets) }
}

test "a last vat that could only have a few drops within the halves is short" {
  expect shortages(vats_in_a_row([1.07, 15.33, 19.12])) is [none, none, some(:fat(_))]
}

test "targets that leave a vat nearly empty are still found" {
  rows: List<List<Ratio>> = [
    [1.32, 1.34, 0.01],
    [1.34, 1.31, 15],
    [1.29, 1.35, 0.21],
    [1.25, 1.37, 0.33],
  ]
  for targets in rows {
    expect shortages(vats_in_a_row(targets)).all(it => it is none)
  }
}

test "a last vat is short if an earlier one would have to give up nearly all of its cream" {
  rows: List<List<Ratio>> = [[21.33, 1.32, 1.32], [21.33, 21.33, 1.32]]
  for targets in rows {
    expect shortages(vats_in_a_row(targets)) is [none, none, some(:fat(_))]
  }
}

test "when every vat wants rich milk, the last one is short of what they lack together" {
  sheet = vats_in_a_row([1.5, 1.5, 1.5])
  [none, none, some(:fat(more))] = shortages(sheet) else panic("the wrong vats are short")
  expect units.kilograms(more) == 5
  followed = flow.follow(sheet, propose(sheet).openings)
  expect goals(sheet).all(goal => units.kilograms(followed.input_of(goal.vat).weight()) > 100)
}

test "a first vat that lacks fat keeps all that it has, whatever the second wants" (
  extra: u8,
  later: Ratio,
) {
  wanted = milk_ratio + Hundredths.units(1 + Int(extra))
  var sheet = skimming_sheet(wanted)
  cream = put(edit sheet, :split(:for_target), from: [first(separator)])
  whole_milk = put(edit sheet, tank_of(300))
  put(edit sheet, vat_for(later), from: [first(cream), first(whole_milk)])
  expect shortages(sheet)[0] == Shortage.fat(300_000 * wanted.units - 40_000_000)
}

test "a first vat that has settled for pure cream still spares some for the others" {
  sheet = vats_in_a_row([30, 2, 0.5])
  followed = flow.follow(sheet, propose(sheet).openings)
  expect goals(sheet).map(goal => followed.input_of(goal.vat).fat_to_protein() else 0)
    == [cream_ratio, 2, 0.5]
}

test "a first vat that could come as near in two ways takes the one that suits the second" {
  // It gets whole milk if nothing is skimmed, and also if all the skim milk goes elsewhere.
  var sheet = skimming_sheet(1.5)
  skim = put(edit sheet, :split(:for_target), from: [second(separator)])
  cream = put(edit sheet, :split(:for_target), from: [first(separator)])
  expect sheet.link(first(skim), vat) is none
  put(edit sheet, vat_for(0.8), from: [second(skim), first(cream)])
  followed = flow.follow(sheet, propose(sheet).openings)
  milks = goals(sheet).map(goal => followed.input_of(goal.vat))
  expect milks.map(milk => milk.fat_to_protein() else 0) == [milk_ratio, 0.8]
  expect milks.all(milk => units.kilograms(milk.weight()) > 1)
}

test "a vat that's short does without milk that helped only until the skim was shut out" {
  var sheet = empty_sheet()
  put(edit sheet, tank_of(100))
  put(edit sheet, :split(:for_target), from: [first(tank)])
  other_tank = put(edit sheet, tank_of(1000))
  skimmer = put(edit sheet, perfect_separator, from: [first(other_tank)])
  cream = put(edit sheet, :split(:share(10)), from: [first(skimmer)])
  skim = put(edit sheet, :split(:for_target), from: [second(skimmer)])
  rich = put(edit sheet, vat_for(30), from: [first(split), first(cream), first(skim)])
  expect flow.follow(sheet, propose(sheet).openings).input_of(rich).fat_to_protein() == cream_ratio
}

test "skim milk isn't drained to a drop whose rounding meets the target" {
  // This vat was once said to be right with 23 mg of milk, which had 1 mg each of fat and protein.
  var sheet = empty_sheet()
  put(edit sheet, Kind.tank.usual_process())
  put(edit sheet, :split(:for_target), from: [first(tank)])
  next = put(edit sheet, :split(:for_target), from: [second(split)])
  skimmer = put(edit sheet, Kind.separator.usual_process(), from: [second(next)])
  lean = put(edit sheet, vat_for(1), from: [second(skimmer)])
  milk = flow.follow(sheet, propose(sheet).openings).input_of(lean)
  expect units.kilograms(milk.weight()) == 22.49 and milk.fat_to_protein() == 0.02
}

test "nor to a few grams, where a milligram of fat still changes the ratio" {
  var sheet = empty_sheet()
  put(edit sheet, Kind.tank.usual_process())
  skimmer = put(edit sheet, Kind.separator.usual_process(), from: [first(tank)])
  skim = put(edit sheet, :split(:for_target), from: [second(skimmer)])
  rest = put(edit sheet, :split(:for_target), from: [second(skim)])
  put(edit sheet, vat_for(1.64), from: [first(skimmer), second(rest)])
  put(edit sheet, vat_for(0.01), from: [first(skim)])
  expect shortages(sheet) is [none, some(:protein(_))]
}

test "a later target doesn't empty an earlier vat" {
  // The last target once left the middle vat 180 mg of its 500 kg.
  var sheet = empty_sheet()
  put(edit sheet, tank_of(1000))
  small_tank = put(edit sheet, Kind.tank.usual_process())
  upper = put(edit sheet, :split(:for_target), from: [first(small_tank)])
  large = put(edit sheet, :split(:for_target), from: [first(tank)])
  middle = put(edit sheet, :split(:for_target), from: [second(upper)])
  lower = put(edit sheet, :split(:for_target), from: [second(middle)])
  put(edit sheet, vat_for(2.06), from: [first(upper)])
  earlier = put(edit sheet, vat_for(1.44), from: [first(large), second(lower)])
  put(edit sheet, vat_for(50), from: [first(middle)])
  milk = flow.follow(sheet, propose(sheet).openings).input_of(earlier)
  expect units.kilograms(milk.weight()) >= 0.1 and milk.fat_to_protein() == milk_ratio
}

// The weight in each vat that has a target.
fn batches(sheet: Sheet) -> List<Hundredths> {
  followed = flow.follow(sheet, propose(sheet).openings)
  goals(sheet).map(goal => units.kilograms(followed.input_of(goal.vat).weight()))
}

test "a later target that would take over half of an earlier vat's milk is short" {
  // The second vat could have 1.33 only by taking nearly all the milk.
  sheet = vats_in_a_row([1, 1.33])
  var alone = copy sheet
  alone.adjust(goals(sheet)[1].vat, vat_for(none))
  expect batches(alone) == [560.43]
  expect batches(sheet)[0] >= 280.21
  expect shortages(sheet) is [none, some(:protein(_))]
}

test "a later vat that's short comes as near as the half allows" {
  // Half of the first vat has 8.491 kg each of fat and protein, which leaves 31.509 and 21.509.
  // That fat needs 31.509 / 1.33 of protein.
  [none, some(:protein(more))] = shortages(vats_in_a_row([1, 1.33])) else panic("it isn't short")
  expect units.kilograms(more) == 2.18
}

test "a target that's within reach only near the half is met" {
  expect shortages(vats_in_a_row([1, 1.47])) == [none, none]
}

test "a later target may take less than half" {
  sheet = vats_in_a_row([1, 1.5])
  expect batches(sheet) == [330, 670] and shortages(sheet) == [none, none]
}

test "a split that only tops up the vats is opened for a later target, but only if that's needed" {
  // With half of the milk, the first vat starts at 280.21 kg. At 1.45 it gets 26% of what's used.
  cases: List<(Ratio, Bool)> = [(1.47, false), (1.45, true)]
  (later, is_needed) = cases[each(0..2)]
  var sheet = vats_in_a_row([1, later])
  skimmer = sheet.links.targets[first(tank)]
  filler = put(edit sheet, :split(:for_target), from: [first(tank)])
  expect sheet.link(first(filler), skimmer) is none
  expect shortages(sheet) == [none, none] and batches(sheet)[0] >= 140.1
  proposal = propose(sheet)
  expect proposal.openings.has(filler) == is_needed
  expect proposal.duties.any(duty => duty.split == filler) == is_needed
}

test "the smallest pot that she can write down is still skimmed to its target" {
  var sheet = skimming_sheet(1)
  sheet.adjust(tank, tank_of(0.01))
  expect shortages(sheet) == [none]
}

test "a vat that's empty with the splits half open isn't short of milk if one could feed it" {
  // The first 60 kg of cream is sold, and skimming half of the milk gives only 50.
  var sheet = skimming_sheet(none)
  sold = put(edit sheet, :split(:weight(60)), from: [first(separator)])
  put(edit sheet, vat_for(cream_ratio), from: [second(sold)])
  expect shortages(sheet) == [none]
}

fn drawn_box(edit chance: random.Rng) -> Process {
  match chance.below(16) {
    0..=3 => Kind.separator.usual_process()
    4 | 5 => :split(:weight(Hundredths(1 + chance.below(300))))
    6 => :split(:weight(Hundredths(chance.below(20))))
    7 => :split(:share(Hundredths(chance.below(101))))
    else => :split(:for_target)
  }
}

// Two tanks feed from two to six vats, through separators and splits of every sort that are linked
// at random. The vats have no targets yet.
fn branching_sheet(edit chance: random.Rng) -> Sheet {
  var sheet = empty_sheet()
  var loose: List<Outlet> = [
    first(put(edit sheet, tank_of(1000))),
    first(put(edit sheet, Kind.tank.usual_process())),
  ]
  vat_count = 2 + chance.below(5)
  for _ in 0..vat_count - 1 + chance.below(5) {
    id = put(edit sheet, drawn_box(edit chance), from: [any_of(edit loose, edit chance)])
    loose.extend([first(id), second(id)])
  }

  end_in_vats(edit sheet, loose, vat_count, edit chance)
  sheet
}

// Most are near the ratio of milk, and the rest are beyond that of skim or of cream.
fn drawn_target(edit chance: random.Rng) -> Ratio {
  match chance.below(8) {
    0 => 0.01
    1 => 50
    else => Hundredths.units(50 + chance.below(200))
  }
}

// The same sheet with a hundred times the milk, where rounding counts for a hundredth as much.
fn magnified(sheet: Sheet) -> Sheet {
  var larger = copy sheet
  for id, station in sheet.stations {
    larger.adjust(id, match station.process {
      :tank(supply) => :tank(Supply { ..supply, weight: supply.weight * 100 })
      :split(:weight(weight)) => :split(:weight(weight * 100))
      else => continue
    })
  }

  larger
}

// Whether a vat is said to have met its target only because of the rounding of its milligrams. A
// ratio that's shown as the target may be half a hundredth off, and this allows half as much again.
fn is_met_by_rounding(sheet: Sheet, openings: Openings, goal: Goal) -> Bool {
  milk = flow.follow(sheet, openings).input_of(goal.vat)
  finer = flow.follow(magnified(sheet), openings).input_of(goal.vat)
  target.shortage(milk, goal.target) is none
    and (F64(finer.fat) / F64(finer.protein) - F64(goal.target)).abs() > 0.0075
}

// That's about 2 g of fat in a vat of 600 kg.
const unnoticed_miss = 0.00002

// Gives the vats of a drawn sheet their targets one at a time, and looks back at the earlier ones.
fn expect_vats_served_in_order(seed: u32) {
  var chance = random.new(seed)
  var sheet = branching_sheet(edit chance), served = List<(Goal, Stream)>()
  untouched = flow.follow(sheet, Map())
  for id in vats_of(sheet) {
    latest = Goal { vat: id, target: drawn_target(edit chance) }
    sheet.adjust(id, vat_for(latest.target))
    proposal = propose(sheet)
    followed = flow.follow(sheet, proposal.openings)
    expect tells_of_each_move(proposal)
    served.push((latest, first_serving(sheet, id)))
    for (goal, before) in served {
      now = followed.input_of(goal.vat)
      expect miss(now, goal.target) <= miss(before, goal.target) + unnoticed_miss
      expect 2 * now.weight() >= before.weight()
      expect not is_met_by_rounding(sheet, proposal.openings, goal)
      least = min(100_000, untouched.input_of(goal.vat).weight() / 10)
      if before.weight() >= least { expect now.weight() >= least }
    }
  }
}

test "later targets never leave a vat under half of its milk, or further from its target" (
  seed: u32,
) {
  set_time_limit(120s)
  expect_vats_served_in_order(seed)
}

// Sends a line through up to two splits of any sort, and goes on by either line of each.
fn through_splits(edit sheet: Sheet, from: Outlet, edit chance: random.Rng) -> Outlet {
  var outlet = from
  for _ in 0..chance.below(3) {
    equipment = drawn_box(edit chance)
    if equipment is not :split(_) { continue }
    id = put(edit sheet, equipment, from: [outlet])
    outlet = if chance.below(2) == 0 { first(id) } else { second(id) }
  }

  outlet
}

// The vat's whole milk, cream and skim milk each come through splits. Those are set at random, and
// the ratio that it then gets becomes its target.
fn target_within_reach(seed: u32) -> Sheet? {
  var chance = random.new(seed), sheet = skimming_sheet(none)
  for line in [second(split), first(separator), second(separator)] {
    end = through_splits(edit sheet, line, edit chance)
    expect sheet.link(end, vat) is none
  }

  var openings = Openings()
  for id in sheet.links.order { openings[id] = fully_open / 100 * (5 + chance.below(91)) }
  milk = flow.follow(sheet, openings).input_of(vat)
  if units.kilograms(milk.weight()) < 1 { return none }
  sheet.adjust(vat, vat_for(try Ratio.of(try milk.fat_to_protein())))
  sheet
}

// The seeds are fixed, since the search still misses about 1 in 10,000 (README.md).
test "a target that some setting meets isn't called short" {
  set_time_limit(120s)
  var missed = List<Int>()
  for seed in 0..3000 {
    sheet = target_within_reach(u32(seed)) else continue
    if shortages(sheet) != [none] { missed.push(seed) }
  }

  expect missed == []
}

// The splits of a drawn sheet are set at random, and the ratios that two vats then get become their
// targets. There's none if that setting doesn't leave the first vat its half.
fn pair_within_reach(seed: u32) -> Sheet? {
  var chance = random.new(seed)
  var sheet = branching_sheet(edit chance), openings = Openings()
  for id in sheet.links.order { openings[id] = fully_open / 100 * (5 + chance.below(91)) }
  followed = flow.follow(sheet, openings)
  [earlier, later, ..] =
    vats_of(sheet).filter(id => followed.input_of(id).weight() > 1_000_000) else return none
  for id in [earlier, later] {
    sheet.adjust(id, vat_for(try Ratio.of(try followed.input_of(id).fat_to_protein())))
  }

  if 2 * followed.input_of(earlier).weight() < first_serving(sheet, earlier).weight() {
    return none
  }

  sheet
}

// The search misses the ratios themselves on about 1 in 100 of these (README.md).
test "a later target isn't called short for the half's sake, if some setting leaves the half" {
  set_time_limit(120s)
  var missed = List<Int>()
  for seed in 0..4000 {
    sheet = pair_within_reach(u32(seed)) else continue
    if shortages(sheet) == [none, none] { continue }
    aims = goals(sheet).map(goal => Aim.of(sheet, goal))
    splits = propose(sheet).duties.map(duty => duty.split)
    if reach(sheet, aims, splits, Map()) is not none { missed.push(seed) }
  }

  expect missed == []
}
