// Works out a figure for each empty blank, from the weights and figures that are already written.
import ./actual
import ./flow { Line, Openings, Step }
import ./process { Side }
import ./sheet { Sheet }
import ./units { Kilograms }

// Goes from the tanks down, and returns how many blanks it filled.
pub fn fill_rest(edit sheet: Sheet, openings: Openings) -> Int {
  var page = as_if_weighed(sheet), lines = List<Line>(), count = 0
  for id in copy sheet.links.order {
    step = flow.visit(page, id, flow.arriving(lines, id), openings)
    for side in Side.all {
      figure = figure_for(page, step, side) else continue
      sheet.fill(step.outlet(side), figure)
      page.weigh(step.outlet(side), figure)
      count += 1
    }

    lines.extend(actual.lines_from(page, step, :less))
  }

  count
}

// An empty blank isn't enough, since its line may be too heavy to write.
pub fn can_fill(sheet: Sheet, openings: Openings) -> Bool {
  var trial = copy sheet
  fill_rest(edit trial, openings) > 0
}

// A figure follows from every number above it, so here alone the earlier figures count as weights.
fn as_if_weighed(sheet: Sheet) -> Sheet {
  var page = copy sheet
  for outlet, figure in sheet.filled { page.weigh(outlet, figure) }
  page
}

// What a box makes doesn't go by its other line, so light whey is no reason for more curd.
fn figure_for(page: Sheet, step: Step, side: Side) -> Kilograms? {
  if not page.has_outlet(step.outlet(side)) or page.weighed.has(step.outlet(side)) { return none }

  takes_what_is_left = side == :second or page.stations[step.id].kind() == :split
  weight = if takes_what_is_left {
    actual.weight_on(page, step, side)
  } else {
    step.outcome.from(side).weight()
  }

  Kilograms.of(units.kilograms(weight))
}
