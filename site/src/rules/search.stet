// Works backward from the vats' targets to the splits' openings. It only proposes them: whatever it
// finds, flow.follow balances, and target.shortage says truly whether each target is met.
import ./flow { Openings }
import ./links { Id }
import ./process { Opening, fully_open }
import ./sheet { Sheet }
import ./target
import ./units { Ratio }

const probe_intervals = 8
const max_rounds = 60

// A ratio this near to its target is left alone.
const near_enough = 0.00001

// A split that moves a vat's ratio by less than this only changes how full the vat is.
const least_effect = 0.001

pub data Goal { vat: Id, target: Ratio }

// A split, and the goal that it's set for.
pub data Duty { split: Id, goal: Goal }

pub data Proposal { duties: List<Duty> = [], openings: Openings = Map() }

// How far a vat's ratio is above its target when a split has this opening.
data Probe { opening: Opening, gap: F64 }

pub fn goals(sheet: Sheet) -> List<Goal> {
  sheet.links.order.filter_map(id => Goal {
    vat: id,
    target: try sheet.stations[id].process.target(),
  })
}

// Where vats share their splits, it matters which gets which. So each split has a turn at being
// handed out first, until every target is met.
pub fn propose(sheet: Sheet) -> Proposal {
  splits = sheet.links.order.filter(id => sheet.stations[id].process is :split(:for_target))
  var best = Proposal {}, fewest_missed = Int.max_value()
  for first in 0..splits.size {
    duties = hand_out(sheet, splits[first..] + splits[..first])
    openings = settle(sheet, duties)
    missed = count_missed(sheet, openings)
    if missed < fewest_missed {
      (best, fewest_missed) = (Proposal { duties, openings }, missed)
    }

    if missed == 0 { break }
  }

  best
}

fn count_missed(sheet: Sheet, openings: Openings) -> Int {
  followed = flow.follow(sheet, openings)
  goals(sheet).count(goal => target.shortage(followed.input_of(goal.vat), goal.target) is not none)
}

// The goals take turns to pick a split that affects them, and the one with least choice goes first.
fn hand_out(sheet: Sheet, splits: [Id]) -> List<Duty> {
  var choices = goals(sheet).map(goal => {
    splits.map(split => Duty { split, goal }).filter(duty => has_effect(sheet, duty))
  })

  choices.sort_by(choice => choice.size)

  var duties = List<Duty>()
  for _ in splits {
    for choice in choices {
      free = choice.first_where(duty => duties.all(taken => taken.split != duty.split))
      duties.push(free else continue)
    }
  }

  duties
}

fn has_effect(sheet: Sheet, duty: Duty) -> Bool {
  probes = sweep(sheet, Map(), duty)
  probes.any(probe => (probe.gap - probes[0].gap).abs() > least_effect)
}

// Setting a split for one vat may upset another, so this goes round until nothing moves.
fn settle(sheet: Sheet, duties: [Duty]) -> Openings {
  var openings = Map.of(duties, duty => (duty.split, flow.half_open))
  for _ in 0..max_rounds {
    before = copy openings
    for duty in duties {
      openings[duty.split] = better_opening(sheet, openings, duty) else continue
    }

    if openings == before { break }
  }

  openings
}

// The opening that meets the goal, or else comes closest. It's none if the present one will do.
fn better_opening(sheet: Sheet, openings: Openings, duty: Duty) -> Opening? {
  present = probe(sheet, openings, duty, openings[duty.split])
  if present is some(now) and now.gap.abs() <= near_enough { return none }
  probes = sweep(sheet, openings, duty)
  for at in 1..probes.size {
    if probes[at - 1].gap * probes[at].gap < 0.0 {
      return bisect(sheet, openings, duty, probes[at - 1], probes[at])
    }
  }

  closest = try probes.min_by(tried => tried.gap.abs())
  if present is some(now) and now.gap.abs() <= closest.gap.abs() + near_enough { return none }
  closest.opening
}

// The target lies between these two probes.
fn bisect(sheet: Sheet, openings: Openings, duty: Duty, from: Probe, to: Probe) -> Opening {
  var low = from, high = to
  while high.opening - low.opening > 1 {
    middle = probe(sheet, openings, duty, (low.opening + high.opening) / 2) else break
    if middle.gap * low.gap > 0.0 { low = middle } else { high = middle }
  }

  high.opening
}

// Tries the split from shut to fully open, leaving out any opening that would empty the vat.
fn sweep(sheet: Sheet, openings: Openings, duty: Duty) -> List<Probe> {
  List
    .filled_by(probe_intervals + 1, at => fully_open / probe_intervals * at)
    .filter_map(opening => probe(sheet, openings, duty, opening))
}

fn probe(sheet: Sheet, openings: Openings, duty: Duty, opening: Opening) -> Probe? {
  var trial = copy openings
  trial[duty.split] = opening
  milk = flow.follow(sheet, trial).input_of(duty.goal.vat)
  if milk.fat == 0 and milk.protein == 0 { return none }
  Probe { opening, gap: F64(milk.fat) / F64(max(milk.protein, 1)) - F64(duty.goal.target) }
}
