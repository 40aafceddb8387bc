// The day's accounts: what came in, and every product and named loss that it became.
import ./balance { carried_to }
import ./flow { Flow, Step }
import ./make { Make }
import ./stream { Part, Stream }
import ./substances { Substance }

pub table Role | label: Str {
  supply       | "Milk in"
  product      | "Product"
  standing     | "Left standing"
  loss         | "Loss"
}

pub data Entry { role: Role, name: Text, substance: Substance, stream: Stream }

// One half of the table, with the total that's written under it.
pub data Section { entries: List<Entry>, total: Stream }

pub data Ledger { incoming: Section, outgoing: Section }

spec fn sum_of(entries: [Entry], part: Part) -> Int {
  entries.sum(entry => entry.stream.amount(part))
}

spec fn counted_as(entries: [Entry], role: Role, part: Part) -> Int {
  entries.sum(entry => if entry.role == role { entry.stream.amount(part) } else { 0 })
}

// What a box adds to the entries that have this role.
spec fn due_from(step: Step, role: Role, part: Part) -> Int {
  match role {
    :supply => step.supplied.amount(part)
    :product => step.outcome.kept.amount(part)
    :standing => 0
    :loss => step.outcome.lost.amount(part)
  }
}

spec fn due(followed: Flow, role: Role, part: Part) -> Int {
  if role == :standing { return carried_to(followed.lines, none, part) }
  followed.steps.sum(step => due_from(step, role, part))
}

spec fn Section.adds_up(self) -> Bool {
  every part: Part { @total.amount(part) == sum_of(@entries, part) }
}

pub fn Ledger.of(make: Make) -> Ledger {
  claim result.incoming.adds_up() and result.outgoing.adds_up()
  claim every part: Part {
    milk = make.sheet.all_milk().amount(part)
    result.incoming.total.amount(part) == milk and result.outgoing.total.amount(part) == milk
  }

  all = entries(make)
  incoming = all.filter(entry => entry.role == :supply)
  outgoing = all.filter(entry => entry.role != :supply)
  prove every part: Part {
    milk = make.sheet.all_milk().amount(part)
    sum_of(incoming, part) == milk and sum_of(outgoing, part) == milk
  } by {
    steps_supply_all_milk(make, part)
    halves_agree(make.plan.flow, all, part)
  }

  Ledger { incoming: Section.of(incoming), outgoing: Section.of(outgoing) }
}

fn Section.of(take listed: List<Entry>) -> Section {
  Section { total: stream.total(listed.map(entry => entry.stream)), entries: listed }
}

// The entries are in order of their roles. A product is listed even if there's none of it, since
// it matters that there will be no butter.
pub fn entries(make: Make) -> List<Entry> {
  // Nothing is left out, listed twice or counted as something that it isn't.
  claim every role: Role {
    every part: Part {
      counted_as(result, role, part) == due(make.plan.flow, role, part)
    }
  }

  in_boxes = make.plan.flow.steps.flat_map(step => entries_of(make, step))
  standing = make.plan.flow.lines_to(none).map(line => Entry {
    role: :standing,
    name: make.line_name(line.outlet),
    substance: make.substances[line.outlet],
    stream: line.stream,
  })

  prove every role: Role {
    every part: Part {
      counted_as(in_boxes, role, part)
        == make.plan.flow.steps.sum(step => due_from(step, role, part))
    }
  }

  prove every role: Role {
    every part: Part {
      counted_as(standing, role, part)
        == if role == :standing { carried_to(make.plan.flow.lines, none, part) } else { 0 }
    }
  }

  tidied(in_boxes + standing)
}

fn tidied(all: [Entry]) -> List<Entry> {
  claim every role: Role {
    every part: Part {
      counted_as(result, role, part) == counted_as(all, role, part)
    }
  }

  all
    .filter(entry => entry.role == :product or entry.stream != Stream {})
    .sorted_by(entry => Int(entry.role))
}

fn entries_of(make: Make, step: Step) -> List<Entry> {
  proved require step.suits_its_kind(make.sheet)
  claim every role: Role {
    every part: Part { counted_as(result, role, part) == due_from(step, role, part) }
  }

  (name, substance) = (make.name(step.id), make.substance_in(step.id))
  if make.kind(step.id) == :product {
    return [Entry { role: :product, name, substance, stream: step.outcome.kept }]
  }

  loss_name = if make.kind(step.id).loss_name is some(cause) { "{cause} at {name}" } else { name }
  [
    Entry { role: :supply, name, substance, stream: step.supplied },
    Entry { role: :loss, name: loss_name, substance, stream: step.outcome.lost },
  ]
}

pub fn total(entries: [Entry], role: Role) -> Stream {
  claim every part: Part { result.amount(part) == counted_as(entries, role, part) }

  stream.total(entries.filter(entry => entry.role == role).map(entry => entry.stream))
}

proof fn steps_supply_all_milk(make: Make, part: Part) {
  claim make.plan.flow.steps.sum(step => step.supplied.amount(part))
    == make.sheet.all_milk().amount(part)

  (order, stations) = (make.sheet.links.order, make.sheet.stations)
  prove is_permutation(order, stations.keys())
  prove make.plan.flow.steps.sum(step => step.supplied.amount(part))
    == order.sum(id => make.sheet.supply_at(id, part))
  permutation_sum(order, stations.keys(), id => make.sheet.supply_at(id, part))
}

proof fn halves_agree(followed: Flow, all: [Entry], part: Part) {
  require balance.sheet_balances(followed, part)
  require every role: Role { counted_as(all, role, part) == due(followed, role, part) }

  spec supplied = followed.steps.sum(step => step.supplied.amount(part))
  claim sum_of(all.filter(entry => entry.role == :supply), part) == supplied
  claim sum_of(all.filter(entry => entry.role != :supply), part) == supplied

  prove counted_as(all, :supply, part) == supplied
  prove counted_as(all, :product, part)
    == followed.steps.sum(step => step.outcome.kept.amount(part))
  prove counted_as(all, :loss, part) == followed.steps.sum(step => step.outcome.lost.amount(part))
  prove counted_as(all, :standing, part) == carried_to(followed.lines, none, part)
  prove sum_of(all.filter(entry => entry.role != :supply), part)
    == counted_as(all, :product, part)
      + counted_as(all, :loss, part)
      + counted_as(all, :standing, part)
}
