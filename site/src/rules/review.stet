// Compares the measured weights with the plan, to find where the yield slipped.
//
// Butter that's light because the cream was light isn't the churn's fault. So the milk is followed
// a second time, with each measured weight in place of its prediction, and each box is judged by
// what really reached it.
import ./flow { Line, Step }
import ./links { Id, Outlet }
import ./plan { Plan }
import ./sheet { Sheet }
import ./units { Hundredths, Kilograms, Milligrams }

// A weight that's within this percentage of what's expected hasn't slipped.
pub const tolerance_percent = 1

// `planned` is the prediction, and `expected` is that corrected by the weights measured upstream.
pub data Reading { outlet: Outlet, planned: Hundredths, expected: Hundredths, weighed: Kilograms }

// With `inherited`, a weight is off the plan, but right for what reached its box.
pub type Verdict = under | close | inherited | over

// The difference from the plan has two parts: what arose here, and what came from upstream.
pub fn Reading.slip(self) -> Hundredths { @weighed - @expected }
pub fn Reading.inherited(self) -> Hundredths { @expected - @planned }

pub fn Reading.slip_percent(self) -> Hundredths? {
  units.as_percent(@slip().units.abs(), @expected.units)
}

pub fn Reading.verdict(self) -> Verdict {
  if is_near(@weighed, @expected) {
    if is_near(@weighed, @planned) { :close } else { :inherited }
  } else {
    if @slip() < 0 { :under } else { :over }
  }
}

fn is_near(weight: Hundredths, wanted: Hundredths) -> Bool {
  (weight - wanted).abs() * 100 <= wanted * tolerance_percent
}

// Once all of a box's outlets are weighed, what entered it and didn't come out is `unaccounted`
// for. That's negative if more came out than went in.
pub data Review { readings: List<Reading> = [], unaccounted: Map<Id, Hundredths> = Map() }

// Cream, curd, ricotta or butter that weighs at least what was expected.
spec fn is_good_yield(sheet: Sheet, reading: Reading) -> Bool {
  sheet.stations.get(reading.outlet.station)?.kind() is some(:separator | :vat | :kettle | :churn)
    and reading.outlet.side == :first
    and reading.weighed >= reading.expected
}

spec fn has_slipped(readings: [Reading], id: Id) -> Bool {
  any reading in readings { reading.outlet.station == id and reading.verdict() == :under }
}

pub fn Review.of(sheet: Sheet, plan: Plan) -> Review {
  claim every reading in result.readings { sheet.weighed.get(reading.outlet) == reading.weighed }

  // A box that made what was expected of it, with nothing unaccounted for, hasn't slipped.
  claim every made in result.readings {
    if is_good_yield(sheet, made) and not result.unaccounted.has(made.outlet.station) {
      not has_slipped(result.readings, made.outlet.station)
    }
  }

  var review = Review {}, lines = List<Line>()
  for id in sheet.links.order {
    step = flow.visit(sheet, id, flow.arriving(lines, id), plan.openings)
    expected = flow.lines_from(sheet, step)
    for line in expected {
      review.readings.push(reading_of(sheet, plan, line) else continue)
    }

    actual = expected.map(line => as_weighed(sheet, step, line, expected))
    missing = units.kilograms(weight_of(expected) - weight_of(actual))
    if missing != 0 { review.unaccounted[id] = missing }
    lines.append(actual)
  }

  review
}

pub fn Review.reading(self, outlet: Outlet) -> Reading? {
  @readings.first_where(reading => reading.outlet == outlet)
}

// The reading that's furthest under, for its size.
pub fn Review.worst(self) -> Reading? {
  claim match result {
    some(reading) => @readings.has(reading) and reading.verdict() == :under
    none => every reading in @readings { reading.verdict() != :under }
  }

  @readings
    .filter(reading => reading.verdict() == :under)
    .max_by(reading => reading.slip_percent() else 0)
}

fn reading_of(sheet: Sheet, plan: Plan, line: Line) -> Reading? {
  Reading {
    outlet: line.outlet,
    planned: units.kilograms(plan.flow.stream_from(line.outlet).weight()),
    expected: units.kilograms(line.stream.weight()),
    weighed: try sheet.weighed.get(line.outlet),
  }
}

// A line that wasn't weighed carries whatever the box's other line left for it.
fn as_weighed(sheet: Sheet, step: Step, line: Line, leaving: [Line]) -> Line {
  others = leaving.filter(other => other.outlet != line.outlet)
  taken = others.sum(other => measured(sheet, other) else other.stream.weight())
  weight = measured(sheet, line) else max(0, weight_of(leaving) - taken)
  sample = if line.stream.is_empty() { step.input() } else { line.stream }
  Line { ..line, stream: sample.resized(weight) }
}

fn measured(sheet: Sheet, line: Line) -> Milligrams? {
  units.milligrams(try sheet.weighed.get(line.outlet))
}

fn weight_of(lines: [Line]) -> Int { lines.sum(line => line.stream.weight()) }
