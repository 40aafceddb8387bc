// Follows the milk forward through a sheet, a box at a time.
import ./balance { box_balances, carried_to, sheet_balances }
import ./links { Id, Outlet }
import ./process { Opening, Outcome, Side, fully_open }
import ./sheet { Sheet }
import ./stream { Part, Stream }
import ./units { Milligrams }

// How far each split that the sheet works out is open. One that isn't listed is half open.
pub type Openings = Map<Id, Opening>

pub const half_open: Opening = fully_open / 2

// A line that goes to no box is left standing, and counts as a product.
pub data Line { outlet: Outlet, to: Id?, stream: Stream }

// What happens in one box. `supplied` is a tank's own milk, and `received` came down its lines.
pub data Step { id: Id, supplied: Stream, received: Stream, outcome: Outcome }

pub fn Step.input(self) -> Stream { @supplied.plus(@received) }

pub fn Step.outlet(self, side: Side) -> Outlet { Outlet { station: @id, side } }

pub spec fn Step.weight_from(self, side: Side) -> Int { @outcome.from(side).exact_weight() }

pub data Flow { steps: List<Step> = [], lines: List<Line> = [] }

pub fn Flow.step(self, id: Id) -> Step? { @steps.first_where(step => step.id == id) }

pub fn Flow.input_of(self, id: Id) -> Stream { @step(id)?.input() else Stream {} }

// How much more a box asks for than reaches it. There's none if that would be shown as 0.00 kg.
pub fn Flow.overdraft(self, id: Id, asked: Milligrams) -> Milligrams? {
  lacking = asked - @input_of(id).weight()
  if units.kilograms(lacking) > 0 { lacking } else { none }
}

pub fn Flow.stream_from(self, outlet: Outlet) -> Stream {
  claim if @lines.count(line => line.outlet == outlet) == 1 {
    every line in @lines {
      if line.outlet == outlet { result == line.stream }
    }
  }

  @lines.first_where(line => line.outlet == outlet)?.stream else Stream {}
}

pub fn Flow.lines_to(self, to: Id?) -> List<Line> { @lines.filter(line => line.to == to) }

// Whether a step is what its own box, with its own settings, makes of all that's in it.
pub spec fn Step.fits(self, sheet: Sheet, openings: Openings) -> Bool {
  equipment = sheet.stations.get(@id)?.process else return false
  @supplied == equipment.supply()
    and @outcome == equipment.run(@input(), openings.get(@id) else half_open)
}

// The part of that which other proofs rely on. A proof can't get it from `fits`, since running a
// box isn't known to return.
pub spec fn Step.suits_its_kind(self, sheet: Sheet) -> Bool {
  equipment = sheet.stations.get(@id)?.process else return false
  @supplied == equipment.supply()
    and (@outcome.first is not none) == equipment.has_outlet(:first)
    and (@outcome.second is not none) == equipment.has_outlet(:second)
    and if equipment is :product { @outcome.lost == Stream {} } else { @outcome.kept == Stream {} }
}

pub fn follow(sheet: Sheet, openings: Openings) -> Flow {
  claim result.steps.map(step => step.id) == sheet.links.order
  claim every step in result.steps { step.fits(sheet, openings) }
  claim every step in result.steps { step.suits_its_kind(sheet) }

  // Each outlet has just one line, which carries what left by that outlet to wherever she drew it.
  claim every outlet: Outlet {
    result.lines.count(line => line.outlet == outlet)
      == if sheet.has_outlet(outlet) { 1 } else { 0 }
  }

  claim every line in result.lines {
    every step in result.steps {
      if line.outlet.station == step.id { line.stream == step.outcome.from(line.outlet.side) }
    }
  }

  claim every line in result.lines { line.to == sheet.links.targets.get(line.outlet) }
  claim every part: Part {
    every step in result.steps { box_balances(step, result.lines, part) }
  }

  claim every part: Part { sheet_balances(result, part) }

  var steps = List<Step>(), lines = List<Line>()
  for at, id in sheet.links.order {
    invariant balance.has_reached(sheet.links, at, steps, lines)
    invariant every done in steps { done.fits(sheet, openings) }
    invariant every done in steps { done.suits_its_kind(sheet) }
    invariant every outlet: Outlet {
      lines.count(line => line.outlet == outlet)
        == if sheet.has_outlet(outlet) and sheet.links.order[..at].has(outlet.station) {
          1
        } else {
          0
        }
    }

    invariant every line in lines {
      every done in steps {
        if line.outlet.station == done.id { line.stream == done.outcome.from(line.outlet.side) }
      }
    }

    invariant every part: Part {
      balance.holds_so_far(sheet.links.order[..at], steps, lines, part)
    }

    step = visit(sheet, id, arriving(lines, id), openings)
    leaving = lines_from(sheet, step)
    prove every part: Part {
      balance.holds_so_far(sheet.links.order[..at + 1], steps + [step], lines + leaving, part)
    } by {
      balance.survives_a_step(sheet.links, at, steps, lines, step, leaving, part)
    }

    lines.extend(leaving)
    steps.push(step)
  }

  Flow { steps, lines }
}

pub fn arriving(lines: [Line], id: Id) -> Stream {
  claim every part: Part { result.amount(part) == carried_to(lines, id, part) }

  stream.total(lines.filter(line => line.to == id).map(line => line.stream))
}

pub fn visit(sheet: Sheet, id: Id, received: Stream, openings: Openings) -> Step {
  claim result.id == id and result.received == received and result.fits(sheet, openings)
  claim result.suits_its_kind(sheet)

  equipment = sheet.stations[id].process
  supplied = equipment.supply()
  outcome = equipment.run(supplied.plus(received), openings.get(id) else half_open)
  Step { id, supplied, received, outcome }
}

pub fn lines_from(sheet: Sheet, step: Step) -> List<Line> {
  line_from(sheet, Outlet { station: step.id, side: :first }, step.outcome.first)
    + line_from(sheet, Outlet { station: step.id, side: :second }, step.outcome.second)
}

fn line_from(sheet: Sheet, outlet: Outlet, leaving: Stream?) -> List<Line> {
  stream = leaving else return []
  [Line { outlet, to: sheet.links.targets.get(outlet), stream }]
}
