// Sets the free splits to meet the fixed weights, in whatever room the targets have left them.
import random
import ./flow { Flow, Openings }
import ./free_splits { Duty, Floor, can_serve, same_share }
import ./links { Id }
import ./margins { Margin }
import ./process { fully_open }
import ./sheet { Sheet }
import ./stream { Stream }
import ./target
import ./units { Milligrams, Ratio }

const starts_per_weight = 8

// No weight is worth overstepping a bound for, and any is worth moving a split for.
const cost_of_bound = 100_000.0
const cost_of_moving = 0.0001

// What the targets alone led to, and the floors of the vats and of the weights already served.
data Bounds { for_targets: Flow, floors: List<Floor> }

// A vat's target, and the milk that it got for it.
data Balance { wanted: Ratio, milk: Stream }

// Serves the weights in the order that they were drawn, and returns the splits that moved for each.
pub fn meet_all(sheet: Sheet, halves: [Floor], edit openings: Openings) -> List<Duty> {
  spec for_targets = flow.follow(sheet, old openings)
  claim keeps_targets(sheet, for_targets, flow.follow(sheet, openings))
  claim keeps_halves(halves, for_targets, flow.follow(sheet, openings))
  claim if none_is_short(sheet, for_targets) { identical(openings, old openings) }

  var followed = flow.follow(sheet, openings), duties = List<Duty>()
  var bounds = Bounds { for_targets: followed, floors: halves }
  for id, station in sheet.stations {
    invariant followed == flow.follow(sheet, openings) and bounds.for_targets == for_targets
    invariant keeps_targets(sheet, for_targets, followed)
    invariant keeps_halves(halves, for_targets, followed)

    :split(:weight(weight)) = station.process else continue
    asked = units.milligrams(weight)
    if is_short(followed, id, asked) {
      best = meet(sheet, bounds, id, asked, openings)
      found = without_idle_moves(sheet, bounds, id, asked, openings, best)
      duties.extend(found.keys()
        .filter(it => found.get(it) != openings.get(it))
        .map(split => Duty { split, box: id }))
      (followed, openings) = (flow.follow(sheet, found), found)
    }

    // It may lose its leeway to a later weight, so long as that doesn't show.
    drawn = min(asked, reaching(followed, id))
    shown = units.kilograms(drawn).units * 10_000
    bounds.floors.push(Floor { box: id, least: max(drawn - leeway(drawn), shown - 4999) })
  }

  duties
}

// No vat's ratio is shown as further from its target.
spec fn keeps_targets(sheet: Sheet, before: Flow, after: Flow) -> Bool {
  every vat, station in sheet.stations {
    if station.process.target() is some(wanted) {
      is_no_further(before.input_of(vat), after.input_of(vat), wanted)
    }
  }
}

spec fn is_no_further(had: Stream, has: Stream, wanted: Ratio) -> Bool {
  if had.exact_weight() >= 5000 and had.fat_to_protein() is some(before) {
    has.exact_weight() >= 5000
      and has.fat_to_protein() is some(now)
      and (now.units - wanted.units).abs() <= (before.units - wanted.units).abs()
  }
}

spec fn keeps_halves(halves: [Floor], before: Flow, after: Flow) -> Bool {
  every half in halves {
    if before.input_of(half.box).exact_weight() >= half.least {
      after.input_of(half.box).exact_weight() >= half.least
    }
  }
}

spec fn none_is_short(sheet: Sheet, followed: Flow) -> Bool {
  every id, station in sheet.stations {
    if station.process is :split(:weight(asked)) {
      followed.input_of(id).exact_weight() > asked.units * 10_000 - 5000
    }
  }
}

// Brings a split all that it asks for, or else the most that it can, and moves as little as it can.
// A descent can stall, so if it falls short from the present setting, it's tried from others. Those
// are the same every time, so that a sheet always gets the same answer.
fn meet(sheet: Sheet, bounds: Bounds, id: Id, asked: Milligrams, before: Openings) -> Openings {
  claim identical(result, before) or bounds.are_kept(sheet, flow.follow(sheet, result))

  if not sheet.links.order.any(split => can_serve(sheet, split, id)) { return before }
  boxes = bounds.floors.map(floor => floor.box) + [id]
  free = sheet.links.order.filter(split => boxes.any(box => can_serve(sheet, split, box)))
  present = free.map(split => F64(before.get(split) else flow.half_open) / F64(fully_open))
  whole = F64(max(1, min(asked, sheet.all_milk().weight())))
  var best = copy before, most = reaching(flow.follow(sheet, before), id), chance = random.new(1)
  for attempt in 0..starts_per_weight {
    start = if attempt == 0 { present } else { free.map(_ => chance.float()) }
    settings = margins.raise(start, tried => {
      followed = flow.follow(sheet, opened(before, free, tried))
      moves = List.filled_by(free.size, at => tried[at] - present[at])
      bounds.margins(sheet, followed).map(size => Margin { size, cost: cost_of_bound })
        + [Margin { size: F64(reaching(followed, id) - asked) / whole, cost: 1.0 }]
        + moves.flat_map(move => [move, -move]).map(size => Margin { size, cost: cost_of_moving })
    })

    trial = opened(before, free, settings)
    followed = flow.follow(sheet, trial)
    if not bounds.are_kept(sheet, followed) { continue }
    if not is_short(followed, id, asked) { return trial }

    // A crumb that comes of rounding isn't worth a move.
    if reaching(followed, id) > most + most / 10_000 + 10_000 {
      (best, most) = (trial, reaching(followed, id))
    }
  }

  best
}

// Rounding can nudge a split that has no part in it, and she'd be told to set that one too.
fn without_idle_moves(
  sheet: Sheet,
  bounds: Bounds,
  id: Id,
  asked: Milligrams,
  before: Openings,
  take openings: Openings,
) -> Openings {
  claim identical(result, old openings) or bounds.are_kept(sheet, flow.follow(sheet, result))

  drawn = units.kilograms(min(asked, reaching(flow.follow(sheet, openings), id)))
  for split in openings.keys() {
    var trial = copy openings
    if before.get(split) is some(opening) {
      trial[split] = opening
    } else {
      _ = trial.swap_remove(split)
    }

    followed = flow.follow(sheet, trial)
    if bounds.are_kept(sheet, followed) and not is_short(followed, id, drawn.units * 10_000) {
      openings = trial
    }
  }

  openings
}

// A split that's still half open isn't listed.
fn opened(before: Openings, free: [Id], settings: [F64]) -> Openings {
  var openings = copy before
  for at, split in free {
    opening = (F64(fully_open) * settings[at]).round().to_int_clamped(0, fully_open)
    if opening != (before.get(split) else flow.half_open) { openings[split] = opening }
  }

  openings
}

fn reaching(followed: Flow, id: Id) -> Milligrams { followed.input_of(id).weight() }

fn is_short(followed: Flow, id: Id, asked: Milligrams) -> Bool {
  units.kilograms(asked - reaching(followed, id)) > 0
}

// A descent aims this far above a floor, so that rounding doesn't take it under.
fn leeway(weight: Milligrams) -> Milligrams { min(weight / 1000, 1000) }

fn Bounds.are_kept(self, sheet: Sheet, followed: Flow) -> Bool {
  claim if result { keeps_targets(sheet, @for_targets, followed) }

  sheet.stations.all((vat, _) => @balance(sheet, vat)?.is_kept_by(followed.input_of(vat)) else true)
    and @floors.all(floor => reaching(followed, floor.box) >= floor.least)
}

fn Bounds.margins(self, sheet: Sheet, followed: Flow) -> List<F64> {
  sheet.stations.keys().flat_map(vat => {
    balance = @balance(sheet, vat) else return []
    balance.margins(followed.input_of(vat), balance.doubt() / 2.0)
  })
    + @floors.map(floor => {
      F64(reaching(followed, floor.box) - floor.least - leeway(floor.least)) / F64(floor.least + 1)
    })
}

// A vat that got no milk is as far from its target as it can be, and has nothing to keep.
fn Bounds.balance(self, sheet: Sheet, vat: Id) -> Balance? {
  wanted = try sheet.stations[vat].process.target()
  milk = @for_targets.input_of(vat)
  if target.is_too_little(milk) { none } else { Balance { wanted, milk } }
}

// The ratio that's shown is no further from the target, and nor is the true one, but for rounding.
fn Balance.is_kept_by(self, milk: Stream) -> Bool {
  claim if result { is_no_further(@milk, milk, @wanted) }

  if target.is_too_little(milk) or @margins(milk, @doubt()).any(it => it < 0.0) { return false }
  before = @milk.fat_to_protein() else return true
  milk.fat_to_protein() is some(now) and (now - @wanted).abs() <= (before - @wanted).abs()
}

// How much fat the milk could lose, and gain, before it's further from the target than the vat was.
// It goes by fat's share of the fat and protein, which may be out by `doubt`.
fn Balance.margins(self, milk: Stream, doubt: F64) -> List<F64> {
  solids = F64(@milk.fat + @milk.protein)
  share = F64(@wanted) / F64(@wanted + 1)
  allowed = (F64(@milk.fat) / solids - share).abs() + doubt
  (fat, both) = (F64(milk.fat) / solids, F64(milk.fat + milk.protein) / solids)
  [fat - (share - allowed) * both, (share + allowed) * both - fat]
}

// Milligrams are whole, and so are a split's billionths. But in a small vat that mustn't be enough
// to show in a ratio that's met, or to add to a shortage.
fn Balance.doubt(self) -> F64 {
  rounding = 10.0 / F64(@milk.fat + @milk.protein) + 20.0 / F64(fully_open)
  half_a_hundredth = 0.005 / F64(@wanted + 1) / F64(@wanted + 1)
  min(rounding, if @milk.fat_to_protein() == @wanted { half_a_hundredth } else { same_share })
}
