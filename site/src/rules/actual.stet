// Follows the milk a second time, with each measured weight in place of its prediction.
import ./balance { carried_to }
import ./flow { Flow, Line, Openings, Step }
import ./links { Id, Outlet }
import ./process { Side }
import ./sheet { Sheet }
import ./stream { Part, Stream }
import ./units { Milligrams }

// Cream that comes light from a separator is either less of the same stuff, or has its fat in less
// liquid.
pub type LightCream = less | thicker

// Whether a box's first line is cream, curd, ricotta or butter.
pub spec fn has_yield(sheet: Sheet, id: Id) -> Bool {
  sheet.stations.get(id)?.kind() is some(:separator | :vat | :kettle | :churn)
}

// Whether all of a box's weights are just what's expected of it, as far as a blank can say.
spec fn went_as_expected(sheet: Sheet, step: Step) -> Bool {
  every side: Side {
    if sheet.has_outlet(step.outlet(side))
        and sheet.weighed.get(step.outlet(side)) is some(weight) {
      units.is_rounded(weight, step.weight_from(side))
    }
  }
}

// What a line really carried. If it wasn't weighed, a yield is what its box should make, and any
// other line has what's left. If the box went as expected, the rounding of its weights isn't passed
// on as a loss or a gain.
pub spec fn real_weight(sheet: Sheet, step: Step, side: Side) -> Int {
  (own, other) = (step.outlet(side), step.outlet(side.other()))
  if not sheet.has_outlet(own) { return 0 }
  if went_as_expected(sheet, step) { return step.weight_from(side) }
  if sheet.weighed.get(own) is some(weight) { return weight.units * 10_000 }
  if side == :first and has_yield(sheet, step.id) { return step.weight_from(side) }
  if sheet.has_outlet(other) and sheet.weighed.get(other) is some(taken) {
    return max(0, step.weight_from(:first) + step.weight_from(:second) - taken.units * 10_000)
  }

  step.weight_from(side)
}

// Here a step's outcome is what's expected of its box, and its lines are what really came out.
pub fn follow(sheet: Sheet, openings: Openings, light_cream: LightCream = :less) -> Flow {
  claim result.steps.map(step => step.id) == sheet.links.order
  claim every step in result.steps { step.fits(sheet, openings) }
  claim every step in result.steps { step.suits_its_kind(sheet) }
  claim every part: Part {
    every step in result.steps {
      step.received.amount(part) == carried_to(result.lines, step.id, part)
    }
  }

  claim every outlet: Outlet {
    result.lines.count(line => line.outlet == outlet)
      == if sheet.has_outlet(outlet) { 1 } else { 0 }
  }

  claim every line in result.lines { line.to == sheet.links.targets.get(line.outlet) }
  claim have_real_weights(sheet, result.steps, result.lines)
  claim invent_nothing(sheet, result.steps, result.lines)
  claim keep_unweighed_yields(sheet, result.steps, result.lines)

  var steps = List<Step>(), lines = List<Line>()
  for at, id in sheet.links.order {
    invariant balance.has_reached(sheet.links, at, steps, lines)
    invariant every done in steps { done.fits(sheet, openings) }
    invariant every done in steps { done.suits_its_kind(sheet) }
    invariant every part: Part {
      every done in steps {
        done.received.amount(part) == carried_to(lines, done.id, part)
      }
    }

    invariant every outlet: Outlet {
      lines.count(line => line.outlet == outlet)
        == if sheet.has_outlet(outlet) and sheet.links.order[..at].has(outlet.station) {
          1
        } else {
          0
        }
    }

    invariant have_real_weights(sheet, steps, lines)
    invariant invent_nothing(sheet, steps, lines)
    invariant keep_unweighed_yields(sheet, steps, lines)

    step = flow.visit(sheet, id, flow.arriving(lines, id), openings)
    leaving = lines_from(sheet, step, light_cream)
    prove every line in leaving {
      if line.to is some(to) { not sheet.links.order[..at + 1].has(to) }
    }

    prove every part: Part {
      every visited in sheet.links.order[..at + 1] { carried_to(leaving, visited, part) == 0 }
    }

    lines.extend(leaving)
    steps.push(step)
  }

  Flow { steps, lines }
}

spec fn have_real_weights(sheet: Sheet, steps: [Step], lines: [Line]) -> Bool {
  every line in lines {
    every step in steps {
      if line.outlet.station == step.id {
        line.stream.exact_weight() == real_weight(sheet, step, line.outlet.side)
      }
    }
  }
}

spec fn invent_nothing(sheet: Sheet, steps: [Step], lines: [Line]) -> Bool {
  every line in lines {
    every step in steps {
      if line.outlet.station == step.id { could_be_made(sheet, step, line) }
    }
  }
}

// A yield that wasn't weighed is just what its box made, in fat and protein too. So no weight
// beside it can put the blame on a box further down, or take it off one.
spec fn keep_unweighed_yields(sheet: Sheet, steps: [Step], lines: [Line]) -> Bool {
  every line in lines {
    every step in steps {
      if line.outlet == step.outlet(:first)
          and has_yield(sheet, step.id)
          and not sheet.weighed.has(line.outlet) {
        line.stream == step.outcome.from(:first)
      }
    }
  }
}

// However heavy it is, what a box makes has no more fat or protein than it had for both its lines.
// A heavy line from a tank or a split only means that there was more milk.
spec fn could_be_made(sheet: Sheet, step: Step, line: Line) -> Bool {
  (made, other) = (step.outcome.from(:first), step.outcome.from(:second))
  if line.outlet.side == :first
      and sheet.stations.get(step.id)?.kind() is not some(:tank | :split) {
    line.stream.fat <= made.fat + other.fat and line.stream.protein <= made.protein + other.protein
  }
}

pub fn lines_from(sheet: Sheet, step: Step, light_cream: LightCream) -> List<Line> {
  proved require step.suits_its_kind(sheet)
  claim every outlet: Outlet {
    result.count(line => line.outlet == outlet)
      == if sheet.has_outlet(outlet) and outlet.station == step.id { 1 } else { 0 }
  }

  claim every line in result {
    line.outlet.station == step.id
      and line.to == sheet.links.targets.get(line.outlet)
      and line.stream.exact_weight() == real_weight(sheet, step, line.outlet.side)
  }

  claim every line in result { could_be_made(sheet, step, line) }
  claim keep_unweighed_yields(sheet, [step], result)

  flow.lines_from(sheet, step)
    .map(line => Line { ..line, stream: stream_on(sheet, step, line.outlet.side, light_cream) })
}

// A scale can't tell a line's fat and protein, so it's taken to be more or less of the same stuff.
// But what a box makes can only be heavy with what was meant for its other line: heavy cream has
// more skim milk in it, and heavy curd more whey.
fn stream_on(sheet: Sheet, step: Step, side: Side, light_cream: LightCream) -> Stream {
  (expected, weight) = (step.outcome.from(side), weight_on(sheet, step, side))
  is_made_here = side == :first and sheet.stations[step.id].kind() is not :tank | :split
  if is_made_here and weight > expected.weight() {
    return expected.plus(taken_from(step.outcome.from(:second), weight - expected.weight()))
  }

  is_cream = side == :first and sheet.stations[step.id].kind() == :separator
  if is_cream and light_cream == :thicker { return thickened(expected, weight) }
  sample = if expected.is_empty() { step.input() } else { expected }
  sample.resized(weight)
}

// The cream keeps all the fat that this weight can hold, and gives up its liquid.
fn thickened(cream: Stream, weight: Milligrams) -> Stream {
  proved require weight <= cream.exact_weight()
  claim result.exact_weight() == weight and result.fat == min(cream.fat, weight)
  claim result.protein <= cream.protein

  fat = min(cream.fat, weight)
  Stream { ..Stream { ..cream, fat: 0 }.resized(weight - fat), fat }
}

// If the line hasn't that much, the rest is water.
fn taken_from(line: Stream, weight: Milligrams) -> Stream {
  claim result.exact_weight() == weight
    and result.fat <= line.fat
    and result.protein <= line.protein

  if weight <= line.weight() { return line.resized(weight) }
  line.plus(Stream { serum: weight - line.weight() })
}

// What should have come down a box's lines and didn't. It's negative if more did.
pub fn unaccounted_at(sheet: Sheet, step: Step) -> Int {
  claim result == real_unaccounted(sheet, step)

  both_lines(step) - weight_on(sheet, step, :first) - weight_on(sheet, step, :second)
}

pub spec fn real_unaccounted(sheet: Sheet, step: Step) -> Int {
  step.weight_from(:first)
    + step.weight_from(:second)
    - real_weight(sheet, step, :first)
    - real_weight(sheet, step, :second)
}

pub fn weight_on(sheet: Sheet, step: Step, side: Side) -> Milligrams {
  claim result == real_weight(sheet, step, side)

  if not sheet.has_outlet(step.outlet(side)) { return 0 }
  if not is_off(sheet, step, :first) and not is_off(sheet, step, :second) {
    return step.outcome.from(side).weight()
  }

  if measured(sheet, step.outlet(side)) is some(weight) { return weight }
  if side == :first and sheet.stations[step.id].kind().has_yield() {
    return step.outcome.from(side).weight()
  }

  taken = measured(sheet, step.outlet(side.other())) else step.outcome.from(side.other()).weight()
  max(0, both_lines(step) - taken)
}

fn is_off(sheet: Sheet, step: Step, side: Side) -> Bool {
  measured(sheet, step.outlet(side)) is some(weight)
    and units.kilograms(weight) != units.kilograms(step.outcome.from(side).weight())
}

fn measured(sheet: Sheet, outlet: Outlet) -> Milligrams? {
  if not sheet.has_outlet(outlet) { return none }
  units.milligrams(try sheet.weighed.get(outlet))
}

fn both_lines(step: Step) -> Milligrams {
  step.outcome.from(:first).weight() + step.outcome.from(:second).weight()
}
