// Works backward from the vats' targets to the splits' openings. It only proposes them: whatever it
// finds, flow.follow balances, and target.shortage says truly whether each target is met.
import random
import ./flow { Flow, Openings }
import ./least_squares
import ./links { Id }
import ./process { Opening, fully_open }
import ./sheet { Sheet }
import ./target
import ./units { Ratio }

// The search turns a dial for each split, which has no ends: 0 is half open, and the far negative
// and positive are shut and open.
const widest_start = 6.0
const starts_per_goal = 6

// A split that moves a vat's ratio by less than this only changes how full the vat is.
const least_effect = 0.001

// An empty vat counts as further from its target than any milk could be.
const empty_vat_gap = 100.0

pub data Goal { vat: Id, target: Ratio }

// A split, and the goal that it's chiefly set for.
pub data Duty { split: Id, goal: Goal }

pub data Proposal { duties: List<Duty>, openings: Openings }

// Where there isn't enough for every vat, the one that was drawn first is served first.
pub fn propose(sheet: Sheet) -> Proposal {
  duties = hand_out(sheet)
  splits = duties.map(duty => duty.split)
  var openings = Openings(), met = List<Goal>(), missed = List<Goal>()
  for goal in goals(sheet) {
    if reach(sheet, copy met + [goal], splits, Map()) is some(found) {
      openings = found
      met.push(goal)
    } else {
      missed.push(goal)
    }
  }

  Proposal { openings: come_closest(sheet, met, missed, splits, openings), duties }
}

fn goals(sheet: Sheet) -> List<Goal> {
  sheet.stations.keys()
    .filter_map(vat => Goal { vat, target: try sheet.stations[vat].process.target() })
}

// The goals take turns to pick a split that affects them, and the one with least choice goes first.
fn hand_out(sheet: Sheet) -> List<Duty> {
  splits = sheet.links.order.filter(id => sheet.stations[id].process is :split(:for_target))
  var choices = goals(sheet).map(goal => {
    splits.filter(split => has_effect(sheet, split, goal)).map(split => Duty { split, goal })
  })

  choices.sort_by(choice => choice.size)

  var duties = List<Duty>()
  for _ in splits {
    for choice in choices {
      free = choice.first_where(duty => duties.all(taken => taken.split != duty.split))
      duties.push(free else continue)
    }
  }

  duties
}

fn has_effect(sheet: Sheet, split: Id, goal: Goal) -> Bool {
  gaps = [0, 1, 50, 99, 100].filter_map(percent => {
    gap(flow.follow(sheet, with_opening(Map(), split, fully_open / 100 * percent)), goal)
  })

  gaps.any(other => (other - gaps[0]).abs() > least_effect)
}

// Openings that meet all of these goals at once, without moving the splits that are `pinned`.
fn reach(sheet: Sheet, wanted: [Goal], splits: [Id], pinned: Openings) -> Openings? {
  free = splits.filter(split => not pinned.has(split))
  for start in starting_points(free.size, 1 + starts_per_goal * wanted.size) {
    dials = least_squares.minimize(copy start, tried => {
      followed = flow.follow(sheet, dialed(pinned, free, tried))
      wanted.map(goal => gap(followed, goal) else empty_vat_gap)
    })

    openings = dialed(pinned, free, dials)
    if meets_all(flow.follow(sheet, openings), wanted) { return openings }
  }

  none
}

// A descent can drain a vat and stall there, so if it fails from half open, it's tried from other
// places. Those are the same every time, so that a sheet always gets the same answer.
fn starting_points(dial_count: Int, count: Int) -> List<List<F64>> {
  var chance = random.new(1)
  var starts: List<List<F64>> = [List.filled(dial_count, 0.0)]
  for _ in 1..count {
    starts.push(List.filled_by(dial_count, _ => widest_start * (2.0 * chance.float() - 1.0)))
  }

  starts
}

// For each goal that's out of reach, this shuts or fully opens any split that brings it nearer
// without costing another vat its target.
fn come_closest(
  sheet: Sheet,
  met: [Goal],
  missed: [Goal],
  splits: [Id],
  take openings: Openings,
) -> Openings {
  var pinned = Openings()
  for goal in missed {
    for split in splits.filter(it => not pinned.has(it)) {
      for end in [0, fully_open] {
        trial = reach(sheet, met, splits, with_opening(pinned, split, end)) else continue
        if distance(sheet, trial, goal) < distance(sheet, openings, goal) - least_effect {
          (openings, pinned[split]) = (trial, end)
        }
      }
    }
  }

  openings
}

fn meets_all(followed: Flow, wanted: [Goal]) -> Bool {
  wanted.all(goal => target.shortage(followed.input_of(goal.vat), goal.target) is none)
}

fn distance(sheet: Sheet, openings: Openings, goal: Goal) -> F64 {
  (gap(flow.follow(sheet, openings), goal) else empty_vat_gap).abs()
}

// The logarithm of a vat's ratio over its target, so that twice and half are equally far off.
fn gap(followed: Flow, goal: Goal) -> F64? {
  milk = followed.input_of(goal.vat)
  if milk.fat == 0 and milk.protein == 0 { return none }
  (F64(max(milk.fat, 1)) / F64(max(milk.protein, 1)) / F64(goal.target)).ln()
}

fn dialed(pinned: Openings, free: [Id], dials: [F64]) -> Openings {
  var openings = copy pinned
  for at, split in free {
    openings[split] = (F64(fully_open) / (1.0 + (-dials[at]).exp())).to_int_clamped(0, fully_open)
  }

  openings
}

fn with_opening(others: Openings, split: Id, opening: Opening) -> Openings {
  var openings = copy others
  openings[split] = opening
  openings
}
