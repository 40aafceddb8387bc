// Sets the free splits to meet the fixed weights, in whatever room the targets have left them.
import random
import ./flow { Flow, Openings }
import ./free_splits { Duty, Floor, can_serve, same_share }
import ./links { Id }
import ./margins { Margin }
import ./process { fully_open }
import ./sheet { Sheet }
import ./stream { Stream }
import ./target
import ./units { Milligrams, Ratio }

const starts_per_weight = 8

// What a descent weighs against each other. No weight is worth overstepping a bound for, and any is
// worth taking a split away from its present setting.
const cost_of_overstepping = 100_000.0
const cost_of_falling_short = 1.0
const cost_of_straying = 0.0001

// A floor's leeway is one part in this many, up to a gram.
const parts_for_leeway = 1000
const most_leeway = 1000

// A crumb is one part in this many, and 10 grams more.
const parts_for_crumb = 10_000

// How far rounding may put out a vat's fat or protein, in milligrams, and the splits' openings, in
// billionths.
const doubted_milligrams = 10.0
const doubted_billionths = 20.0

// A ratio is shown to the nearest hundredth.
const unseen_in_ratio = 0.005

// A split that draws off a fixed weight, and that weight.
data Request { split: Id, asked: Milligrams }

// What the targets alone led to, and the floors of the vats and of the weights already served.
data Bounds { for_targets: Flow, floors: List<Floor> }

// A vat's target, and the milk that it got for it.
data HeldRatio { wanted: Ratio, milk: Stream }

// Serves the weights in the order that they were drawn, and returns the splits that moved for each.
pub fn meet_all(sheet: Sheet, halves: [Floor], edit openings: Openings) -> List<Duty> {
  spec for_targets = flow.follow(sheet, old openings)
  claim keeps_targets(sheet, for_targets, flow.follow(sheet, openings))
  claim keeps_halves(halves, for_targets, flow.follow(sheet, openings))
  claim if none_is_short(sheet, for_targets) { identical(openings, old openings) }

  var followed = flow.follow(sheet, openings), duties = List<Duty>()
  var bounds = Bounds { for_targets: followed, floors: halves }
  for id, station in sheet.stations {
    invariant followed == flow.follow(sheet, openings) and bounds.for_targets == for_targets
    invariant keeps_targets(sheet, for_targets, followed)
    invariant keeps_halves(halves, for_targets, followed)

    :split(:weight(weight)) = station.process else continue
    request = Request { split: id, asked: units.milligrams(weight) }
    if request.is_short(followed) {
      best = meet(sheet, bounds, request, openings)
      found = without_idle_moves(sheet, bounds, request, openings, best)
      moved = found.keys().filter(split => found.get(split) != openings.get(split))
      duties.extend(moved.map(split => Duty { split, box: id }))
      (followed, openings) = (flow.follow(sheet, found), found)
    }

    bounds.floors.push(request.floor(followed))
  }

  duties
}

// No vat's ratio is shown as further from its target.
spec fn keeps_targets(sheet: Sheet, before: Flow, after: Flow) -> Bool {
  every vat, station in sheet.stations {
    if station.process.target() is some(wanted) {
      is_no_further(before.input_of(vat), after.input_of(vat), wanted)
    }
  }
}

spec fn is_no_further(had: Stream, has: Stream, wanted: Ratio) -> Bool {
  if had.exact_weight() >= 5000 and had.fat_to_protein() is some(before) {
    has.exact_weight() >= 5000
      and has.fat_to_protein() is some(now)
      and (now.units - wanted.units).abs() <= (before.units - wanted.units).abs()
  }
}

spec fn keeps_halves(halves: [Floor], before: Flow, after: Flow) -> Bool {
  every half in halves {
    if before.input_of(half.box).exact_weight() >= half.least {
      after.input_of(half.box).exact_weight() >= half.least
    }
  }
}

spec fn none_is_short(sheet: Sheet, followed: Flow) -> Bool {
  every id, station in sheet.stations {
    if station.process is :split(:weight(asked)) {
      followed.input_of(id).exact_weight() > asked.units * 10_000 - 5000
    }
  }
}

// Brings a split all that it asks for, or else the most that it can, and moves as little as it can.
fn meet(sheet: Sheet, bounds: Bounds, request: Request, before: Openings) -> Openings {
  claim identical(result, before) or bounds.are_kept(sheet, flow.follow(sheet, result))

  free = movable_splits(sheet, bounds, request)
  if free.is_empty() { return before }
  var best = copy before, most = request.drawn(flow.follow(sheet, before))
  for start in starting_points(settings_of(before, free)) {
    trial = descend(sheet, bounds, request, before, free, start)
    followed = flow.follow(sheet, trial)
    if not bounds.are_kept(sheet, followed) { continue }
    if not request.is_short(followed) { return trial }
    drawn = request.drawn(followed)
    if drawn > most + crumb(most) { (best, most) = (trial, drawn) }
  }

  best
}

// The free splits that lead to this weight, and those that could make up for them at a box that has
// a floor. There are none if no free split leads to the weight itself.
fn movable_splits(sheet: Sheet, bounds: Bounds, request: Request) -> List<Id> {
  if not sheet.links.order.any(split => can_serve(sheet, split, request.split)) { return [] }
  boxes = bounds.floors.map(floor => floor.box) + [request.split]
  sheet.links.order.filter(split => boxes.any(box => can_serve(sheet, split, box)))
}

// A descent can stall, so if it falls short from the present setting, it's tried from others. Those
// are the same every time, so that a sheet always gets the same answer.
fn starting_points(present: [F64]) -> List<List<F64>> {
  var chance = random.new(1)
  var starts: List<List<F64>> = [present]
  for _ in 1..starts_per_weight { starts.push(present.map(_ => chance.float())) }
  starts
}

// Moves the `free` splits from `start` to where the costs are least. That may overstep a bound.
fn descend(
  sheet: Sheet,
  bounds: Bounds,
  request: Request,
  before: Openings,
  free: [Id],
  start: [F64],
) -> Openings {
  present = settings_of(before, free)
  whole = F64(max(1, min(request.asked, sheet.all_milk().weight())))
  settings = margins.raise(start, tried => {
    followed = flow.follow(sheet, opened(before, free, tried))
    surplus = F64(reaching(followed, request.split) - request.asked) / whole
    moves = List.filled_by(free.size, at => tried[at] - present[at])
    bounds.margins(sheet, followed).map(size => Margin { size, cost: cost_of_overstepping })
      + [Margin { size: surplus, cost: cost_of_falling_short }]
      + moves.flat_map(move => [move, -move]).map(size => Margin { size, cost: cost_of_straying })
  })

  opened(before, free, settings)
}

// Rounding can nudge a split that has no part in it, and she'd be told to set that one too.
fn without_idle_moves(
  sheet: Sheet,
  bounds: Bounds,
  request: Request,
  before: Openings,
  take openings: Openings,
) -> Openings {
  claim identical(result, old openings) or bounds.are_kept(sheet, flow.follow(sheet, result))

  as_much = Request { ..request, asked: units.rounded(request.drawn(flow.follow(sheet, openings))) }
  for split in openings.keys() {
    var trial = copy openings
    if before.get(split) is some(opening) {
      trial[split] = opening
    } else {
      _ = trial.swap_remove(split)
    }

    followed = flow.follow(sheet, trial)
    if bounds.are_kept(sheet, followed) and not as_much.is_short(followed) { openings = trial }
  }

  openings
}

// How far each of these splits is open, from 0 to 1.
fn settings_of(openings: Openings, free: [Id]) -> List<F64> {
  free.map(split => F64(openings.get(split) else flow.half_open) / F64(fully_open))
}

// A split that's still half open isn't listed.
fn opened(before: Openings, free: [Id], settings: [F64]) -> Openings {
  var openings = copy before
  for at, split in free {
    opening = (F64(fully_open) * settings[at]).round().to_int_clamped(0, fully_open)
    if opening != (before.get(split) else flow.half_open) { openings[split] = opening }
  }

  openings
}

fn reaching(followed: Flow, id: Id) -> Milligrams { followed.input_of(id).weight() }

fn Request.is_short(self, followed: Flow) -> Bool { followed.overdraft(@split, @asked) is not none }

fn Request.drawn(self, followed: Flow) -> Milligrams { min(@asked, reaching(followed, @split)) }

// A weight keeps what it got. It may lose its leeway to a later one, so long as that doesn't show.
fn Request.floor(self, followed: Flow) -> Floor {
  drawn = @drawn(followed)
  Floor { box: @split, least: max(drawn - leeway(drawn), units.rounded(drawn) - units.most_unseen) }
}

// A descent aims this far above a floor, so that rounding doesn't take it under.
fn leeway(weight: Milligrams) -> Milligrams { min(weight / parts_for_leeway, most_leeway) }

// A gain of no more than this may come of rounding, and isn't worth a move.
fn crumb(weight: Milligrams) -> Milligrams {
  weight / parts_for_crumb + units.milligrams_per_hundredth
}

fn Bounds.are_kept(self, sheet: Sheet, followed: Flow) -> Bool {
  claim if result { keeps_targets(sheet, @for_targets, followed) }

  sheet.stations.all((vat, _) => @held(sheet, vat)?.is_kept_by(followed.input_of(vat)) else true)
    and @floors.all(floor => reaching(followed, floor.box) >= floor.least)
}

fn Bounds.margins(self, sheet: Sheet, followed: Flow) -> List<F64> {
  sheet.stations.keys().flat_map(vat => {
    held = @held(sheet, vat) else return []
    held.margins(followed.input_of(vat), held.doubt() / 2.0)
  })
    + @floors.map(floor => {
      F64(reaching(followed, floor.box) - floor.least - leeway(floor.least)) / F64(floor.least + 1)
    })
}

// A vat that got no milk is as far from its target as it can be, and has nothing to keep.
fn Bounds.held(self, sheet: Sheet, vat: Id) -> HeldRatio? {
  wanted = try sheet.stations[vat].process.target()
  milk = @for_targets.input_of(vat)
  if target.is_too_little(milk) { none } else { HeldRatio { wanted, milk } }
}

// The ratio that's shown is no further from the target, and nor is the true one, but for rounding.
fn HeldRatio.is_kept_by(self, milk: Stream) -> Bool {
  claim if result { is_no_further(@milk, milk, @wanted) }

  if target.is_too_little(milk) or @margins(milk, @doubt()).any(it => it < 0.0) { return false }
  before = @milk.fat_to_protein() else return true
  milk.fat_to_protein() is some(now) and (now - @wanted).abs() <= (before - @wanted).abs()
}

// How much fat the milk could lose, and gain, before it's further from the target than the vat was.
// It goes by fat's share of the fat and protein, which may be out by `doubt`.
fn HeldRatio.margins(self, milk: Stream, doubt: F64) -> List<F64> {
  solids = F64(@milk.fat + @milk.protein)
  share = F64(@wanted) / F64(@wanted + 1)
  allowed = (F64(@milk.fat) / solids - share).abs() + doubt
  (fat, both) = (F64(milk.fat) / solids, F64(milk.fat + milk.protein) / solids)
  [fat - (share - allowed) * both, (share + allowed) * both - fat]
}

// Milligrams are whole, and so are a split's billionths. But in a small vat that mustn't be enough
// to show in a ratio that's met, or to add to a shortage.
fn HeldRatio.doubt(self) -> F64 {
  rounding =
    doubted_milligrams / F64(@milk.fat + @milk.protein) + doubted_billionths / F64(fully_open)
  unseen = unseen_in_ratio / F64(@wanted + 1) / F64(@wanted + 1)
  min(rounding, if @milk.fat_to_protein() == @wanted { unseen } else { same_share })
}
