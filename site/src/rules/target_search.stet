// Sets the free splits to meet the vats' targets, or to bring each vat as near as it can come.
import random
import ./flow { Flow, Openings }
import ./free_splits { Duty, Floor, can_serve, same_share }
import ./least_squares
import ./links { Id }
import ./process { Opening, fully_open }
import ./sheet { Sheet }
import ./stream { Stream }
import ./target
import ./units { Milligrams, Ratio }

// The search turns a dial for each split, which has no ends: 0 is half open, and the far negative
// and positive are shut and open.
const widest_start = 6.0
const starts_per_goal = 6

// To see whether a split affects a vat, it's opened this far, at this many settings of the others.
const probed_percents = [0, 1, 50, 99, 100]
const probed_settings = 12

// A split that moves a vat's ratio by less than this only tops the vat up.
const least_effect = 0.001

// How many milligrams of fat or protein may be lost or gained by rounding on the way to a vat.
const rounded_away = 5.0

// A dial never quite shuts or opens its split, so one that's this near goes the rest of the way.
const crack = fully_open / 1_000_000

// One that's pulled toward a target that's out of reach stops further from the end.
const wide_crack = fully_open / 100

// An empty vat counts as further from its target than any milk could be.
const empty_vat_gap = 100.0

// In a few grams of milk, rounding can make up a ratio that's out of reach. So no vat is drained
// below 100 g, or, if it's a very small one, below a tenth of what it gets with the splits half
// open.
const trusted_milk = 100_000

// A descent aims to leave an earlier vat a hair over half, so that rounding doesn't take it under.
const spared_share = 0.50005

// How hard a later vat pulls against the earlier ones, at each stage of `pull_toward`.
const pulls = [1.0, 0.1, 0.01, 0.0]

data Goal { vat: Id, target: Ratio }

// What a vat has to get. That's its target, or the ratio of the milk that it has had to settle for.
// `first_served` is the weight that it got with no regard to the later vats.
data Aim {
  goal: Goal,
  least_milk: Milligrams,
  settled_for: Stream? = none,
  first_served: Milligrams = 0,
}

// What the targets alone lead to, and the half that each vat has to keep.
pub data ForTargets { duties: List<Duty>, openings: Openings, halves: List<Floor> }

// The vats are served in the order that they were drawn. Each comes as near to its target as it can
// with no regard to the later ones, and is then held to the ratio that it got, and to at least half
// of the weight.
pub fn for_targets(sheet: Sheet) -> ForTargets {
  var openings = Openings(), aims = List<Aim>(), choices = List<List<Duty>>()
  all_goals = goals(sheet)
  for served, goal in all_goals {
    // Every vat that has been served still has what it got.
    invariant aims.map(aim => aim.goal) == all_goals[..served]
    invariant are_kept(sheet, aims, openings) and have_half(sheet, aims, openings)

    choices.push(duties_open_to(sheet, goal))
    splits = hand_out(choices).map(duty => duty.split)
    aim = Aim.of(sheet, goal)
    openings = serve(sheet, aims, aim, splits, openings)
    aims.push(aim.served(flow.follow(sheet, openings)))
  }

  duties = hand_out(choices)
  for_halves = topping_up(sheet, all_goals, duties.map(duty => duty.split))
    .filter(duty => openings.has(duty.split))
  halves = aims.map(aim => Floor {
    box: aim.goal.vat,
    least: max(aim.first_served.ceil_div(2), aim.least_milk),
  })

  ForTargets { duties: duties + for_halves, openings, halves }
}

// Ratios alone settle most sheets, so it steers by weights only if they'd drain an earlier vat.
fn serve(
  sheet: Sheet,
  earlier: [Aim],
  aim: Aim,
  splits: [Id],
  take openings: Openings,
) -> Openings {
  proved require are_kept(sheet, earlier, openings) and have_half(sheet, earlier, openings)
  claim are_kept(sheet, earlier, result) and have_half(sheet, earlier, result)

  pinned = needed_ends(sheet, earlier, aim.goal, copy openings)
  by_ratio = reach(sheet, earlier + [aim], splits, pinned)
    else come_closest(sheet, earlier, aim, splits, pinned, copy openings)
  followed = flow.follow(sheet, by_ratio)
  drained = earlier.filter(it => not it.has_half(followed)).map(it => it.goal)
  if drained.is_empty() { return by_ratio }

  // A split that only tops up a vat stays half open, unless the target can't be met that way.
  nearest = pull_toward(sheet, earlier, aim, splits, pinned, by_ratio, openings)
  others = topping_up(sheet, drained, splits).map(duty => duty.split)
  if others.is_empty() or aim.is_met(flow.follow(sheet, nearest)) { return nearest }
  pull_toward(sheet, earlier, aim, splits + others, pinned, by_ratio, nearest)
}

fn goals(sheet: Sheet) -> List<Goal> {
  sheet.stations.keys()
    .filter_map(vat => Goal { vat, target: try sheet.stations[vat].process.target() })
}

// One split can hide another's effect. If the cream and the skim milk are both halved, say, it
// makes no odds how much was skimmed. So each is tried with the others set in many ways.
fn duties_open_to(sheet: Sheet, goal: Goal) -> List<Duty> {
  upstream = sheet.links.order.filter(id => can_serve(sheet, id, goal.vat))
  settings = starting_points(upstream.size, probed_settings).map(it => dialed(Map(), upstream, it))
  upstream
    .filter(split => settings.any(others => has_effect(sheet, others, split, goal)))
    .map(split => Duty { split, box: goal.vat })
}

// The other splits that lead to these vats, each for the first one that it tops up.
fn topping_up(sheet: Sheet, served: [Goal], for_ratios: [Id]) -> List<Duty> {
  sheet.links.order.filter(id => not for_ratios.has(id)).filter_map(split => Duty {
    split,
    box: try served.first_where(goal => can_serve(sheet, split, goal.vat))?.vat,
  })
}

// The goals take turns to pick a split that affects them, and the one with least choice goes first.
fn hand_out(choices: [List<Duty>]) -> List<Duty> {
  in_turn = choices.sorted_by(choice => choice.size)
  var duties = List<Duty>()
  for _ in 0..(in_turn.last()?.size else 0) {
    for choice in in_turn {
      free = choice.first_where(duty => duties.all(taken => taken.split != duty.split))
      duties.push(free else continue)
    }
  }

  duties
}

// Whether the split moves the vat's ratio by more than rounding could, or feeds one that's empty.
fn has_effect(sheet: Sheet, others: Openings, split: Id, goal: Goal) -> Bool {
  ranges = probed_percents.filter_map(percent => {
    milk = milk_for(sheet, with_opening(others, split, fully_open / 100 * percent), goal)
    middle = try gap(milk, goal)
    doubt = rounded_away / F64(max(1, min(milk.fat, milk.protein)))
    (middle - doubt, middle + doubt)
  })

  is_sometimes_empty = 0 < ranges.size < probed_percents.size
  if is_sometimes_empty and target.is_too_little(milk_for(sheet, Map(), goal)) { return true }
  ranges.any(((low, _)) => ranges.any(((_, high)) => low - high > least_effect))
}

// The splits that stay shut or fully open for the earlier vats while this goal is served. From the
// top of the sheet down, any that leads to its vat is let go if they can do with it half open.
fn needed_ends(sheet: Sheet, earlier: [Aim], goal: Goal, take openings: Openings) -> Openings {
  splits = sheet.links.order.filter(id => openings.has(id))
  var decided = copy openings
  decided.retain((split, it) => is_end(it) and not sheet.links.routes_from(split).has(goal.vat))
  for split in splits.filter(it => not decided.has(it)) {
    if is_end(openings[split]) {
      eased = with_opening(decided, split, flow.half_open)
      if reach(sheet, earlier, splits, eased) is some(found) { openings = found }
    }

    decided[split] = openings[split]
  }

  decided.retain((_, opening) => is_end(opening))
  decided
}

fn is_end(opening: Opening) -> Bool { opening == 0 or opening == fully_open }

// Openings that meet all of these aims at once, without moving the splits that are `pinned`.
fn reach(sheet: Sheet, aims: [Aim], splits: [Id], pinned: Openings) -> Openings? {
  claim if result is some(proposed) { are_kept(sheet, aims, proposed) }

  free = splits.filter(split => not pinned.has(split))
  for start in starting_points(free.size, 1 + starts_per_goal * aims.size) {
    dials = least_squares.minimize(copy start, tried => {
      followed = flow.follow(sheet, dialed(pinned, free, tried))
      aims.map(aim => aim.error(followed))
    })

    found = dialed(pinned, free, dials)
    for openings in [without_cracks(found, crack), found] {
      followed = flow.follow(sheet, openings)
      if aims.all(aim => aim.is_met(followed)) { return openings }
    }
  }

  none
}

// A descent can drain a vat and stall there, so if it fails from half open, it's tried from other
// places. Those are the same every time, so that a sheet always gets the same answer.
fn starting_points(dial_count: Int, count: Int) -> List<List<F64>> {
  var chance = random.new(1)
  var starts: List<List<F64>> = [List.filled(dial_count, 0.0)]
  for _ in 1..count {
    starts.push(List.filled_by(dial_count, _ => widest_start * (2.0 * chance.float() - 1.0)))
  }

  starts
}

// For a goal that's out of reach, this shuts or fully opens any split that brings it nearer at no
// cost to the earlier vats.
fn come_closest(
  sheet: Sheet,
  earlier: [Aim],
  aim: Aim,
  splits: [Id],
  take pinned: Openings,
  take openings: Openings,
) -> Openings {
  proved require are_kept(sheet, earlier, openings)
  claim are_kept(sheet, earlier, result)

  var untried = splits.filter(it => not pinned.has(it)).flat_map(it => [(it, 0), (it, fully_open)])
  var tried = List<(Id, Int)>()
  while not untried.is_empty() {
    (split, end) = untried.remove(0)
    trial = reach(sheet, earlier, splits, with_opening(pinned, split, end)) else continue
    if distance(sheet, trial, aim) < distance(sheet, openings, aim) - least_effect {
      (openings, pinned[split]) = (trial, end)

      // The vat's milk has changed, so a stream that made it leaner may now make it richer.
      untried.append(replace(edit tried, []))
    }

    tried.push((split, end))
  }

  openings
}

// Brings a vat to its target, or as near as it can come while the earlier ones keep their half.
// That's seldom where a split is shut or fully open. So the vat pulls against them, less at each
// stage, until they're back within bounds.
fn pull_toward(
  sheet: Sheet,
  earlier: [Aim],
  aim: Aim,
  splits: [Id],
  pinned: Openings,
  by_ratio: Openings,
  take openings: Openings,
) -> Openings {
  proved require are_kept(sheet, earlier, openings) and have_half(sheet, earlier, openings)
  claim are_kept(sheet, earlier, result) and have_half(sheet, earlier, result)

  free = splits.filter(split => not pinned.has(split))

  // If every other start stalls, it goes back from the setting that the ratios alone led to.
  last_start = free.map(split => dial_for(by_ratio.get(split) else flow.half_open))
  for start in starting_points(free.size, 1 + starts_per_goal) + [last_start] {
    var dials = copy start
    for pull in pulls {
      dials = least_squares.minimize(dials, tried => {
        followed = flow.follow(sheet, dialed(pinned, free, tried))
        earlier.flat_map(it => [it.error(followed), it.drain(followed)])
          + [pull * aim.error(followed)]
      })

      found = dialed(pinned, free, dials)
      for trial in [without_cracks(found, wide_crack), found] {
        followed = flow.follow(sheet, trial)
        if not earlier.all(it => it.is_met(followed) and it.has_half(followed)) { continue }
        if aim.is_met(followed) { return trial }
        if distance(sheet, trial, aim) < distance(sheet, openings, aim) - least_effect {
          openings = trial
        }
      }
    }
  }

  openings
}

fn Aim.of(sheet: Sheet, goal: Goal) -> Aim {
  usual = milk_for(sheet, Map(), goal)
  if usual.is_empty() { return Aim { goal, least_milk: trusted_milk } }
  Aim { goal, least_milk: min(trusted_milk, usual.weight() / 10) }
}

// The earlier vats may have left it less than the least that it should have.
fn Aim.served(self, followed: Flow) -> Aim {
  milk = followed.input_of(@goal.vat)
  Aim {
    goal: @goal,
    least_milk: if milk.weight() < @least_milk { 0 } else { @least_milk },
    settled_for: if @is_met(followed) { none } else { milk },
    first_served: milk.weight(),
  }
}

fn Aim.gap(self, milk: Stream) -> F64 {
  if milk.weight() < @least_milk { return empty_vat_gap }
  gap(milk, @goal) else empty_vat_gap
}

fn Aim.error(self, followed: Flow) -> F64 {
  @gap(followed.input_of(@goal.vat)) - (@settled_for.map(milk => @gap(milk)) else 0.0)
}

// How far the vat is under its half, as a logarithm like the gap.
fn Aim.drain(self, followed: Flow) -> F64 {
  weight = max(followed.input_of(@goal.vat).weight(), 1)
  max(spared_share * F64(@first_served) / F64(weight), 1.0).ln()
}

fn Aim.is_met(self, followed: Flow) -> Bool {
  milk = followed.input_of(@goal.vat)
  if milk.weight() < @least_milk { return false }
  settled = @settled_for else return target.shortage(milk, @goal.target) is none
  milk == settled
    or ((fat_share(milk) else empty_vat_gap) - (fat_share(settled) else empty_vat_gap)).abs()
      < same_share
}

fn Aim.has_half(self, followed: Flow) -> Bool {
  2 * followed.input_of(@goal.vat).weight() >= @first_served
}

// Every one of these vats gets what it has to, unless following the milk panics.
spec fn are_kept(sheet: Sheet, aims: [Aim], openings: Openings) -> Bool {
  if flow.follow(sheet, openings) returns followed {
    every aim in aims {
      if aim.is_met(followed) returns is_met { is_met }
    }
  }
}

// Every one of these vats has at least half of the milk that it was first served.
spec fn have_half(sheet: Sheet, aims: [Aim], openings: Openings) -> Bool {
  if flow.follow(sheet, openings) returns followed {
    every aim in aims {
      if followed.input_of(aim.goal.vat) returns milk {
        2 * milk.exact_weight() >= aim.first_served
      }
    }
  }
}

fn milk_for(sheet: Sheet, openings: Openings, goal: Goal) -> Stream {
  flow.follow(sheet, openings).input_of(goal.vat)
}

fn distance(sheet: Sheet, openings: Openings, aim: Aim) -> F64 {
  aim.gap(milk_for(sheet, openings, aim.goal)).abs()
}

// Fat as a share of the fat and protein. A milligram moves this far less than it does the gap of
// skim milk.
fn fat_share(milk: Stream) -> F64? {
  if target.is_too_little(milk) { return none }
  F64(milk.fat) / F64(milk.fat + milk.protein)
}

// The logarithm of a vat's ratio over its target, so that twice and half are equally far off.
fn gap(milk: Stream, goal: Goal) -> F64? {
  if target.is_too_little(milk) { return none }
  (F64(max(milk.fat, 1)) / F64(max(milk.protein, 1)) / F64(goal.target)).ln()
}

fn dialed(pinned: Openings, free: [Id], dials: [F64]) -> Openings {
  var openings = copy pinned
  for at, split in free {
    openings[split] = (F64(fully_open) / (1.0 + (-dials[at]).exp())).to_int_clamped(0, fully_open)
  }

  openings
}

fn dial_for(opening: Opening) -> F64 {
  (F64(opening + crack) / F64(fully_open - opening + crack)).ln()
}

fn without_cracks(take openings: Openings, width: Opening) -> Openings {
  for _, edit opening in openings {
    if opening < width { opening = 0 }
    if opening > fully_open - width { opening = fully_open }
  }

  openings
}

fn with_opening(others: Openings, split: Id, opening: Opening) -> Openings {
  var openings = copy others
  openings[split] = opening
  openings
}
