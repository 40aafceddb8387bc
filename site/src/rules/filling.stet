// Works out a figure for each empty blank, from the weights and figures that are already written.
import ./actual
import ./flow { Line, Openings, Step }
import ./links { Outlet }
import ./process { Side }
import ./sheet { Sheet }
import ./units { Kilograms }

// Goes from the tanks down, and returns how many blanks it filled.
pub fn fill_rest(edit sheet: Sheet, openings: Openings) -> Int {
  // No figure passes for a weight, so none is ever a slip or a past make.
  claim identical(sheet.weighed, old sheet.weighed)

  // The predictions, and how much to skim, are worked out from the boxes and lines alone.
  claim identical(sheet.stations, old sheet.stations) and identical(sheet.links, old sheet.links)
  claim sheet.title == old sheet.title and sheet.day == old sheet.day
  claim sheet.notes == old sheet.notes

  claim only_fills_empty_blanks(old sheet, sheet)
  claim result == sheet.filled.size - old sheet.filled.size

  var as_weighed = with_figures_as_weights(sheet), lines = List<Line>(), count = 0
  for id in copy sheet.links.order {
    invariant only_fills_empty_blanks(old sheet, sheet) and shows_the_same(as_weighed, sheet)
    invariant count == sheet.filled.size - old sheet.filled.size

    step = flow.visit(as_weighed, id, flow.arriving(lines, id), openings)
    for side in Side.all {
      invariant only_fills_empty_blanks(old sheet, sheet) and shows_the_same(as_weighed, sheet)
      invariant count == sheet.filled.size - old sheet.filled.size

      figure = figure_for(as_weighed, step, side) else continue
      sheet.fill(step.outlet(side), figure)
      as_weighed.weigh(step.outlet(side), figure)
      count += 1
    }

    lines.extend(actual.lines_from(as_weighed, step, :less))
  }

  count
}

spec fn only_fills_empty_blanks(before: Sheet, after: Sheet) -> Bool {
  every outlet: Outlet {
    after.written(outlet) == before.written(outlet)
      or (before.has_outlet(outlet) and before.written(outlet) is none)
  }
}

// An empty blank isn't enough, since its line may be too heavy to write.
pub fn can_fill(sheet: Sheet, openings: Openings) -> Bool {
  var trial = copy sheet
  fill_rest(edit trial, openings) > 0
}

// A figure follows from every number above it, so here alone the earlier figures count as weights.
fn with_figures_as_weights(sheet: Sheet) -> Sheet {
  claim shows_the_same(result, sheet)

  var as_weighed = copy sheet
  for outlet, figure in sheet.filled {
    invariant every blank: Outlet {
      if sheet.has_outlet(blank) {
        as_weighed.weighed.get(blank) == if _rest.has(blank) { none } else { sheet.written(blank) }
      }
    }

    as_weighed.weigh(outlet, figure)
  }

  as_weighed
}

spec fn shows_the_same(as_weighed: Sheet, sheet: Sheet) -> Bool {
  identical(as_weighed.stations, sheet.stations) and every outlet: Outlet {
    if sheet.has_outlet(outlet) { as_weighed.weighed.get(outlet) == sheet.written(outlet) }
  }
}

// The milligrams that belong in an empty blank. A number beside it that's just as expected stands
// for exactly that, so its rounding isn't passed on.
spec fn due(as_weighed: Sheet, step: Step, side: Side) -> Int {
  (own, other) = (step.weight_from(side), step.weight_from(side.other()))
  beside = step.outlet(side.other())
  if as_weighed.has_outlet(beside)
      and as_weighed.weighed.get(beside) is some(number)
      and not units.is_rounded(number, other)
      and (side == :second or as_weighed.stations.get(step.id)?.process is some(:split(_))) {
    return max(0, own + other - number.units * 10_000)
  }

  own
}

fn figure_for(as_weighed: Sheet, step: Step, side: Side) -> Kilograms? {
  spec is_empty =
    as_weighed.has_outlet(step.outlet(side)) and not as_weighed.weighed.has(step.outlet(side))
  claim (result is not none) == (is_empty and due(as_weighed, step, side) < 100_000_005_000)
  claim if result is some(figure) { units.is_rounded(figure, due(as_weighed, step, side)) }

  if not as_weighed.has_outlet(step.outlet(side)) or as_weighed.weighed.has(step.outlet(side)) {
    return none
  }

  Kilograms.of(units.kilograms(actual.weight_on(as_weighed, step, side)))
}
