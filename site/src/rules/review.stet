// Compares the measured weights with the plan, to find where the yield slipped.
//
// Butter that's light because the cream was light isn't the churn's fault. So each box is judged
// by what really reached it, which actual.stet works out.
import ./actual { has_yield }
import ./flow { Flow, Step }
import ./links { Id, Outlet }
import ./plan { Plan }
import ./process { Side }
import ./sheet { Sheet }
import ./units { Hundredths, Kilograms }

// A weight that's within this percentage of what's expected hasn't slipped.
pub const tolerance_percent = 1

// `planned` is the prediction, and `expected` is that corrected by the weights measured upstream.
// The `gain_beside` it is what excuses a light weight, by the rule in `excusing_gain`.
pub data Reading {
  outlet: Outlet,
  planned: Hundredths,
  expected: Hundredths,
  weighed: Kilograms,
  gain_beside: Hundredths,
}

// With `inherited`, a weight is off the plan, but right for what reached its box. With `made_up`,
// it's light, but the gain beside it accounts for that.
pub type Verdict = under | made_up | close | inherited | over

// The difference from the plan has two parts: what arose here, and what came from upstream.
pub fn Reading.slip(self) -> Hundredths { @weighed - @expected }
pub fn Reading.inherited(self) -> Hundredths { @expected - @planned }

// A light line has slipped only by what's still missing after the gain beside it.
pub fn Reading.net_slip(self) -> Hundredths {
  if @slip() < 0 { min(@slip() + @gain_beside, 0) } else { @slip() }
}

pub fn Reading.slip_percent(self) -> Hundredths? {
  // The worst slip is picked by this, so it has to be the true share, to within half a hundredth.
  spec lacking = @expected.units - @weighed.units - @gain_beside.units
  claim if lacking > 0 and @gain_beside >= 0 {
    result is some(percent)
      and -@expected.units
        <= 20_000 * lacking - 2 * percent.units * @expected.units
        < @expected.units
  }

  units.as_percent(@net_slip().units.abs(), @expected.units)
}

pub fn Reading.verdict(self) -> Verdict {
  claim if @expected >= 0 and @gain_beside >= 0 {
    (result == :under) == (100 * (@weighed.units + @gain_beside.units) < 99 * @expected.units)
      and (result == :over) == (100 * @weighed.units > 101 * @expected.units)
  }

  if is_near(@weighed, @expected) {
    if is_near(@weighed, @planned) { :close } else { :inherited }
  } else if @slip() < 0 {
    if is_near(@expected + @net_slip(), @expected) { :made_up } else { :under }
  } else {
    :over
  }
}

fn is_near(weight: Hundredths, wanted: Hundredths) -> Bool {
  (weight - wanted).abs() * 100 <= wanted * tolerance_percent
}

// What a box's lines should have carried, less what they're taken to have, is `unaccounted` for.
// One weight is enough for that, as when light whey is weighed and its curd isn't. It's negative if
// more came out than went in.
pub data Review { actual: Flow, readings: List<Reading>, unaccounted: Map<Id, Hundredths> }

spec fn is_split(sheet: Sheet, id: Id) -> Bool { sheet.stations.get(id)?.kind() is some(:split) }

// Cream, curd, ricotta or butter that weighs at least what was expected.
spec fn is_good_yield(sheet: Sheet, reading: Reading) -> Bool {
  has_yield(sheet, reading.outlet.station)
    and reading.outlet.side == :first
    and reading.weighed >= reading.expected
}

spec fn has_slipped(readings: [Reading], id: Id) -> Bool {
  any reading in readings { reading.outlet.station == id and reading.verdict() == :under }
}

spec fn has_weight_off(readings: [Reading], id: Id) -> Bool {
  any reading in readings {
    reading.outlet.station == id and reading.weighed != reading.expected
  }
}

// Each of a box's lines weighs all that's expected, once the gain beside it is counted.
spec fn lacks_nothing(readings: [Reading], id: Id) -> Bool {
  every reading in readings {
    if reading.outlet.station == id {
      reading.weighed.units + reading.gain_beside.units >= reading.expected.units
    }
  }
}

spec fn is_weighed(sheet: Sheet, outlet: Outlet) -> Bool {
  sheet.has_outlet(outlet) and sheet.weighed.has(outlet)
}

// By how much a yield, or a split's line, was weighed over what's expected, if it isn't light.
spec fn gain_on(sheet: Sheet, step: Step, side: Side) -> Int? {
  weight = sheet.weighed.get(step.outlet(side)) else return none
  gain = weight.units - (step.weight_from(side) + 5000) / 10_000
  counts = is_split(sheet, step.id) or (side == :first and has_yield(sheet, step.id))
  if counts and gain >= 0 { gain } else { none }
}

// A line is expected to weigh what its box made. Nothing excuses a light one but a real gain beside
// it, and 10 grams for that gain's rounding. A split's line that wasn't weighed has all the rest.
spec fn Reading.is_judged_by(self, sheet: Sheet, step: Step) -> Bool {
  units.is_rounded(@expected, step.weight_from(@outlet.side))
    and if gain_on(sheet, step, @outlet.side.other()) is some(gain) {
      gain <= @gain_beside.units <= gain + 1
    } else if is_split(sheet, step.id)
        and not sheet.weighed.has(step.outlet(@outlet.side.other())) {
          @gain_beside.units == max(0, @expected.units - @weighed.units)
        } else {
          @gain_beside == 0
        }
}

pub fn Review.of(sheet: Sheet, plan: Plan) -> Review {
  claim result.actual == actual.follow(sheet, plan.openings)

  // Each line that she weighed has just one reading, with her weight and the plan's.
  claim every outlet: Outlet {
    result.readings.count(reading => reading.outlet == outlet)
      == if is_weighed(sheet, outlet) { 1 } else { 0 }
  }

  claim every reading in result.readings {
    units.is_rounded(reading.planned, plan.flow.stream_from(reading.outlet).exact_weight())
  }

  claim every reading in result.readings { sheet.weighed.get(reading.outlet) == reading.weighed }

  claim every step in result.actual.steps {
    units.is_rounded(result.unaccounted.get(step.id) else 0, actual.real_unaccounted(sheet, step))
  }

  claim every id, amount in result.unaccounted { sheet.stations.has(id) and amount != 0 }

  claim every reading in result.readings {
    every step in result.actual.steps {
      if reading.outlet.station == step.id { reading.is_judged_by(sheet, step) }
    }
  }

  // No slip is overlooked, since `verdict` promises its answer for any such reading.
  claim every reading in result.readings { reading.expected >= 0 and reading.gain_beside >= 0 }

  // A box that made what was expected of it, with nothing unaccounted for, hasn't slipped.
  claim every made in result.readings {
    if is_good_yield(sheet, made) and not result.unaccounted.has(made.outlet.station) {
      not has_slipped(result.readings, made.outlet.station)
    }
  }

  // Nor has a split that lost nothing, however its milk was divided.
  claim every reading in result.readings {
    id = reading.outlet.station
    if is_split(sheet, id) and (result.unaccounted.get(id) else 0) <= 0 {
      reading.verdict() != :under
    }
  }

  // Rounding alone leaves nothing unaccounted for: some weight there has to be off.
  claim every id, _ in result.unaccounted { has_weight_off(result.readings, id) }

  followed = actual.follow(sheet, plan.openings)
  var readings = List<Reading>(), unaccounted = Map<Id, Hundredths>()
  for at, step in followed.steps {
    invariant every reading in readings { sheet.links.order[..at].has(reading.outlet.station) }
    invariant every outlet: Outlet {
      readings.count(reading => reading.outlet == outlet)
        == if is_weighed(sheet, outlet) and sheet.links.order[..at].has(outlet.station) {
          1
        } else {
          0
        }
    }

    invariant every id, amount in unaccounted { sheet.links.order[..at].has(id) and amount != 0 }
    invariant every id, _ in unaccounted { has_weight_off(readings, id) }
    invariant every done in followed.steps[..at] {
      units.is_rounded(unaccounted.get(done.id) else 0, actual.real_unaccounted(sheet, done))
    }

    invariant every reading in readings {
      every done in followed.steps[..at] {
        if reading.outlet.station == done.id { reading.is_judged_by(sheet, done) }
      }
    }

    invariant every made in readings {
      if is_good_yield(sheet, made) and not unaccounted.has(made.outlet.station) {
        lacks_nothing(readings, made.outlet.station)
      }
    }

    invariant every reading in readings {
      station = reading.outlet.station
      if is_split(sheet, station) and (unaccounted.get(station) else 0) <= 0 {
        reading.weighed.units + reading.gain_beside.units >= reading.expected.units
      }
    }

    prove step.id == sheet.links.order[at]
    prove not sheet.links.order[..at].has(step.id)
    prove every done in followed.steps[..at] { done.id != step.id }
    here = units.kilograms(actual.unaccounted_at(sheet, step))
    readings.append(readings_at(sheet, plan, step, here))
    if here != 0 { unaccounted[step.id] = here }
  }

  Review { actual: followed, readings, unaccounted }
}

pub fn Review.reading(self, outlet: Outlet) -> Reading? {
  claim match result {
    some(reading) => @readings.has(reading) and reading.outlet == outlet
    none => every reading in @readings { reading.outlet != outlet }
  }

  @readings.first_where(reading => reading.outlet == outlet)
}

// The reading that's furthest under, for its size.
pub fn Review.worst(self) -> Reading? {
  claim match result {
    some(reading) => @readings.has(reading)
      and reading.verdict() == :under
      and every other in @readings {
        if other.verdict() == :under {
          (other.slip_percent() else 0) <= (reading.slip_percent() else 0)
        }
      }
    none => every reading in @readings { reading.verdict() != :under }
  }

  @readings
    .filter(reading => reading.verdict() == :under)
    .max_by(reading => reading.slip_percent() else 0)
}

// One box's readings.
fn readings_at(sheet: Sheet, plan: Plan, step: Step, unaccounted: Hundredths) -> List<Reading> {
  proved require step.suits_its_kind(sheet)
  proved require units.is_rounded(unaccounted, actual.real_unaccounted(sheet, step))
  claim every outlet: Outlet {
    result.count(reading => reading.outlet == outlet)
      == if is_weighed(sheet, outlet) and outlet.station == step.id { 1 } else { 0 }
  }

  claim every reading in result {
    units.is_rounded(reading.planned, plan.flow.stream_from(reading.outlet).exact_weight())
  }

  claim every reading in result { reading.is_judged_by(sheet, step) }
  claim every reading in result { reading.expected >= 0 and reading.gain_beside >= 0 }
  claim every reading in result {
    reading.outlet.station == step.id and sheet.weighed.get(reading.outlet) == reading.weighed
  }

  claim every made in result {
    if is_good_yield(sheet, made) and unaccounted == 0 { lacks_nothing(result, step.id) }
  }

  claim if is_split(sheet, step.id) and unaccounted <= 0 { lacks_nothing(result, step.id) }
  claim if unaccounted != 0 { has_weight_off(result, step.id) }

  flow.lines_from(sheet, step).filter_map(line => Reading {
    outlet: line.outlet,
    planned: units.kilograms(plan.flow.stream_from(line.outlet).weight()),
    expected: units.kilograms(line.stream.weight()),
    weighed: try sheet.weighed.get(line.outlet),
    gain_beside: excusing_gain(sheet, step, line.outlet.side, unaccounted),
  })
}

// A light line is excused by what its box's other line gained, if that's cream, curd, ricotta or
// butter, or either line of a split.
fn excusing_gain(sheet: Sheet, step: Step, side: Side, unaccounted: Hundredths) -> Hundredths {
  kind = sheet.stations[step.id].kind()
  if not (kind == :split or (kind.has_yield() and side == :second)) { return 0 }
  gain = weighed_over(sheet, step, side.other())
  if gain < 0 { return 0 }

  // If the box lost nothing, the other line has all that this one lacks. The scale may not show
  // that, since a split's other line needn't be weighed, and each line is rounded apart.
  if unaccounted <= 0 { max(gain, -weighed_over(sheet, step, side)) } else { gain }
}

// By how much a line was weighed over what's expected of it. That's 0 if it wasn't weighed.
fn weighed_over(sheet: Sheet, step: Step, side: Side) -> Hundredths {
  weighed = sheet.weighed.get(step.outlet(side)) else return 0
  weighed - units.kilograms(step.outcome.from(side).weight())
}
