// What it means for a flow to balance, and the lemmas by which flow.follow proves that it does.
// Nothing here is built into the page.
import ./flow { Flow, Line, Step }
import ./links { Id, Links }
import ./stream { Part }

pub spec fn carried_to(lines: [Line], to: Id?, part: Part) -> Int {
  lines.sum(line => if line.to == to { line.stream.amount(part) } else { 0 })
}

spec fn carried_from(lines: [Line], id: Id, part: Part) -> Int {
  lines.sum(line => if line.outlet.station == id { line.stream.amount(part) } else { 0 })
}

// What a box adds to the lines, which is a tank's own milk, less any product and any loss.
spec fn net(step: Step, part: Part) -> Int {
  step.supplied.amount(part) - step.outcome.kept.amount(part) - step.outcome.lost.amount(part)
}

// A box receives what the lines into it carry, and the lines out of it carry just that, apart from
// what it adds or takes.
pub spec fn box_balances(step: Step, lines: [Line], part: Part) -> Bool {
  carried_from(lines, step.id, part) == carried_to(lines, step.id, part) + net(step, part)
    and step.received.amount(part) == carried_to(lines, step.id, part)
}

// All that's in the tanks ends as a product, as a loss or left standing, and none of it twice.
pub spec fn sheet_balances(flow: Flow, part: Part) -> Bool {
  flow.steps.sum(step => net(step, part)) == carried_to(flow.lines, none, part)
}

// The steps and the lines are those of the first `count` boxes.
pub spec fn has_reached(links: Links, count: Int, steps: [Step], lines: [Line]) -> Bool {
  0 <= count <= links.order.size
    and steps.map(step => step.id) == links.order[..count]
    and every line in lines {
      line.to == links.targets.get(line.outlet) and links.order[..count].has(line.outlet.station)
    }
}

// What's on the lines that don't end at one of the visited boxes.
spec fn under_way(lines: [Line], visited: [Id], part: Part) -> Int {
  lines.sum(line => if line.to is some(to) and visited.has(to) {
    0
  } else {
    line.stream.amount(part)
  })
}

pub spec fn holds_so_far(visited: [Id], steps: [Step], lines: [Line], part: Part) -> Bool {
  steps.sum(step => net(step, part)) == under_way(lines, visited, part)
    and every step in steps { box_balances(step, lines, part) }
}

pub proof fn survives_a_step(
  links: Links,
  at: Int,
  steps: [Step],
  lines: [Line],
  step: Step,
  leaving: [Line],
  part: Part,
) {
  require has_reached(links, at, steps, lines) and links.order.get(at) == step.id
  require holds_so_far(links.order[..at], steps, lines, part)
  require every line in leaving {
    line.outlet.station == step.id and line.to == links.targets.get(line.outlet)
  }

  require step.received.amount(part) == carried_to(lines, step.id, part)
  require carried_from(leaving, step.id, part) == carried_to(lines, step.id, part) + net(step, part)
  claim holds_so_far(links.order[..at + 1], steps + [step], lines + leaving, part)

  visited = links.order[..at + 1]

  // There are no loops, so the new lines can't upset a box that has already been visited.
  prove every line in leaving {
    if line.to is some(to) { not visited.has(to) }
  }

  prove every id in visited { carried_to(leaving, id, part) == 0 }
  prove every id in links.order[..at] { carried_from(leaving, id, part) == 0 }
  prove every earlier in steps { box_balances(earlier, lines + leaving, part) }
  prove carried_from(lines, step.id, part) == 0
  prove box_balances(step, lines + leaving, part)

  // What was delivered to this box is no longer under way, and all that leaves it is.
  prove under_way(leaving, visited, part) == carried_from(leaving, step.id, part)
}
