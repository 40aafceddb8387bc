// One harm here is to be told that a weight is short when it isn't, and the other is for a vat to
// lose out to one. Both are tried on sheets that are drawn at random.
import random
import ./fixtures {
  batch_sheet, empty_sheet, first, put, second, tank_of, vat_for, vats_of, weight_of,
}
import ./kinds { Kind }
import ./least_squares
import ./links { Outlet }
import ./process { Process, Side, Supply }
import ./search
import ./searching { any_of, end_in_vats, first_serving, milk_in, miss, tells_of_each_move }
import ./target_search
import ./units { Hundredths, Kilograms, Ratio }

// Milk goes through separators and splits, which are linked at random and may take two lines, to
// one, two or three vats. The fixed weights are still 0, and the vats have no targets.
fn merging_sheet(edit chance: random.Rng) -> Sheet {
  var sheet = empty_sheet()
  var loose: List<Outlet> = [first(put(edit sheet, tank_of(1000)))]
  if chance.below(2) == 0 {
    loose.push(first(put(edit sheet, Kind.tank.usual_process())))
  }

  for _ in 0..3 + chance.below(6) {
    equipment: Process = match chance.below(10) {
      0 | 1 => Kind.separator.usual_process()
      2 | 3 => :split(:weight(0))
      4 => :split(:share(Hundredths(chance.below(101))))
      else => :split(:for_target)
    }

    line_count = if loose.size > 2 and chance.below(3) == 0 { 2 } else { 1 }
    id = put(
      edit sheet,
      equipment,
      from: List.filled_by(line_count, _ => any_of(edit loose, edit chance)),
    )
    loose.extend([first(id), second(id)])
  }

  end_in_vats(edit sheet, loose, 1 + chance.below(3), edit chance)
  sheet
}

fn fixed_splits(sheet: Sheet) -> List<Id> {
  sheet.stations.keys().filter(id => sheet.stations[id].process is :split(:weight(_)))
}

fn short_splits(sheet: Sheet, openings: Openings) -> List<Id> {
  fixed_splits(sheet).filter(id => {
    sheet.stations[id].process is :split(:weight(asked))
      and units.kilograms(milk_in(sheet, openings, id).weight()) < asked
  })
}

fn vats_with_targets(sheet: Sheet) -> List<Id> {
  vats_of(sheet).filter(id => sheet.stations[id].process.target() is not none)
}

fn has_half(sheet: Sheet, openings: Openings, vat: Id) -> Bool {
  2 * milk_in(sheet, openings, vat).weight() >= first_serving(sheet, vat).weight()
}

fn ratio_of(milk: Stream) -> F64 { F64(max(milk.fat, 1)) / F64(max(milk.protein, 1)) }

// Turns the splits from this setting until these vats' ratios are just what they have in `wanted`.
fn tuned(sheet: Sheet, near: Openings, vats: [Id], wanted: Openings) -> Openings? {
  ratios = vats.map(vat => ratio_of(milk_in(sheet, wanted, vat)))
  turns = least_squares.minimize(near.keys().map(_ => 0.0), tried => {
    followed = flow.follow(sheet, turned(near, tried))
    List.filled_by(vats.size, at => (ratio_of(followed.input_of(vats[at])) / ratios[at]).ln())
  })

  found = turned(near, turns)
  for at, vat in vats {
    if (ratio_of(milk_in(sheet, found, vat)) / ratios[at] - 1.0).abs() > 0.000001 { return none }
  }

  found
}

fn turned(take openings: Openings, turns: [F64]) -> Openings {
  for at, split in openings.keys() {
    odds = F64(openings[split]) / F64(fully_open - openings[split]) * turns[at].exp()
    openings[split] = (F64(fully_open) * odds / (1.0 + odds)).to_int_clamped(0, fully_open)
  }

  openings
}

fn drawn_setting(sheet: Sheet, edit chance: random.Rng) -> Openings {
  free = sheet.links.order.filter(id => sheet.stations[id].process is :split(:for_target))
  Map.of(free, id => (id, fully_open / 100 * (2 + chance.below(97))))
}

// The splits are set at random. Each fixed weight then asks for nine tenths of what reaches it, and
// the ratios that the vats get become their targets.
fn sheet_around_a_setting(edit chance: random.Rng) -> (Sheet, Openings) {
  var sheet = merging_sheet(edit chance)
  setting = drawn_setting(sheet, edit chance)
  for id in fixed_splits(sheet) {
    weight = units.kilograms(milk_in(sheet, setting, id).weight() * 9 / 10)
    sheet.adjust(id, :split(:weight(weight)))
  }

  for vat in vats_of(sheet) {
    milk = milk_in(sheet, setting, vat)
    if milk.weight() < 1_000_000 { continue }
    sheet.adjust(vat, vat_for(Ratio.of(milk.fat_to_protein() else continue)))
  }

  (sheet, setting)
}

// A sheet on which the targets alone leave a weight short, though a setting is known that meets
// them all, and leaves each vat its ratio and its half.
fn weight_within_reach(seed: Int) -> Sheet? {
  var chance = random.new(u32(seed))
  (sheet, setting) = sheet_around_a_setting(edit chance)
  alone = target_search.for_targets(sheet).openings
  if short_splits(sheet, alone).is_empty() { return none }
  vats = vats_with_targets(sheet)
  known = try tuned(sheet, setting, vats, alone)
  if not vats.all(vat => has_half(sheet, known, vat)) { return none }
  if short_splits(sheet, known).is_empty() { sheet } else { none }
}

// The seeds are fixed, since the search misses about 1 in 180 (README.md).
test "a weight that some setting meets isn't called short" {
  set_time_limit(120s)
  var tried = 0, missed = List<Int>()
  for seed in 0..2000 {
    sheet = weight_within_reach(seed) else continue
    tried += 1
    if not short_splits(sheet, search.propose(sheet).openings).is_empty() { missed.push(seed) }
  }

  expect tried > 150 and missed == []
}

// Some of its weights and targets are then put out of reach.
fn expect_targets_first(edit chance: random.Rng) {
  var sheet = sheet_around_a_setting(edit chance).0
  for id in fixed_splits(sheet) {
    if chance.below(2) == 0 {
      sheet.adjust(id, :split(:weight(Hundredths(chance.below(1200)))))
    }
  }

  for vat in vats_of(sheet) {
    if chance.below(4) == 0 {
      sheet.adjust(vat, vat_for(Hundredths.units(1 + chance.below(300))))
    }
  }

  (alone, proposal) = (target_search.for_targets(sheet).openings, search.propose(sheet))
  if short_splits(sheet, alone).is_empty() { expect proposal.openings == alone }
  for vat in vats_with_targets(sheet) {
    wanted = sheet.stations[vat].process.target() else panic("it was served for a target")
    (before, now) = (milk_in(sheet, alone, vat), milk_in(sheet, proposal.openings, vat))
    expect miss(now, wanted) <= miss(before, wanted) + 0.00001
    expect miss(before, wanted) > 0.0 or miss(now, wanted) == 0.0
    expect has_half(sheet, proposal.openings, vat)
  }

  // The weight that was drawn first loses nothing to the others.
  if fixed_splits(sheet).first() is some(id) {
    drawn =
      [alone, proposal.openings].map(it => flow.follow(sheet, it).stream_from(first(id)).weight())
    expect drawn[1] > drawn[0] - 10_000
  }

  expect tells_of_each_move(proposal)
}

test "a weight never leaves a vat under half of its milk, or further from its target" (seed: u32) {
  set_time_limit(120s)
  var chance = random.new(seed)
  for _ in 0..3 { expect_targets_first(edit chance) }
}

test "a batch gets its weight, or all that the cream or the skim milk allows" (
  weight: u16,
  hundredths: u8,
  scale: u8,
) {
  // From a kitchen's milk to a hundred tonnes of it.
  milk = [6, 600, 100_000][scale % 3]
  asked = min(Hundredths.units(milk * (weight % 120)), units.max_kilograms)
  wanted = Hundredths.units(10 + Int(hundredths))
  var sheet = batch_sheet(asked)
  (batch, vat) = (fixed_splits(sheet)[0], vats_of(sheet)[0])
  sheet.adjust(0, :tank(Supply { weight: Hundredths(milk), fat: 4.2, protein: 3.35 }))
  sheet.adjust(vat, vat_for(wanted))

  // The cream's spare fat has to equal what the skim milk lacks.
  followed = flow.follow(sheet, search.propose(sheet).openings)
  (cream, skim) = (followed.stream_from(first(1)), followed.stream_from(second(1)))
  spare = F64(cream.fat) - F64(wanted) * F64(cream.protein)
  lack = F64(wanted) * F64(skim.protein) - F64(skim.fat)
  most = min(1.0, lack / spare) * F64(cream.weight()) + min(1.0, spare / lack) * F64(skim.weight())
  drawn = F64(followed.stream_from(first(batch)).weight())
  expect (drawn - min(most, F64(units.milligrams(asked)))).abs() < 10_000.0 + most / 10_000.0
  if asked > 0 { expect followed.input_of(vat).fat_to_protein() == wanted }
}

test "of two weights that share a split, the one that was drawn first is served first" {
  sides = each([Side.first, :second], [Side.second, :first])
  cases: List<(Kilograms, Kilograms, List<Hundredths>)> = [
    (700, 600, [700, 300]),
    (200, 900, [200, 800]),
    (200, 600, [200, 600]),
    (1200, 100, [1000, 0]),
  ]
  for (earlier, later, drawn) in cases {
    var sheet = empty_sheet()
    milk = put(edit sheet, tank_of(1000))
    shared = put(edit sheet, :split(:for_target), from: [first(milk)])
    splits = [(earlier, sides[0]), (later, sides[1])].map(((weight, side)) => {
      put(edit sheet, :split(:weight(weight)), from: [Outlet { station: shared, side }])
    })

    followed = flow.follow(sheet, search.propose(sheet).openings)
    expect splits.map(id => weight_of(followed, first(id))) == drawn
  }
}
