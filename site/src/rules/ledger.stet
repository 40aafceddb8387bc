// The day's accounts: what came in, and every product and named loss that it became.
import ./flow { Step }
import ./make { Make }
import ./stream { Stream }
import ./substances { Substance }

pub table Role | label: Str {
  supply       | "Milk in"
  product      | "Product"
  standing     | "Left standing"
  loss         | "Loss"
}

pub data Entry { role: Role, name: Text, substance: Substance, stream: Stream }

// The entries are in order of their roles. A product is listed even if there's none of it, since
// it matters that there will be no butter.
pub fn entries(make: Make) -> List<Entry> {
  standing = make.plan.flow.lines_to(none).map(line => Entry {
    role: :standing,
    name: make.line_name(line.outlet),
    substance: make.substances[line.outlet],
    stream: line.stream,
  })

  all = make.plan.flow.steps.flat_map(step => entries_of(make, step)) + standing
  all
    .filter(entry => entry.role == :product or not entry.stream.is_empty())
    .sorted_by(entry => Int(entry.role))
}

fn entries_of(make: Make, step: Step) -> List<Entry> {
  (name, substance) = (make.name(step.id), make.substance_in(step.id))
  if make.kind(step.id) == :product {
    return [Entry { role: :product, name, substance, stream: step.outcome.kept }]
  }

  loss_name = if make.kind(step.id).loss_name is some(cause) { "{cause} at {name}" } else { name }
  [
    Entry { role: :supply, name, substance, stream: step.supplied },
    Entry { role: :loss, name: loss_name, substance, stream: step.outcome.lost },
  ]
}

pub fn total(entries: [Entry], roles: [Role]) -> Stream {
  stream.total(entries.filter(entry => roles.has(entry.role)).map(entry => entry.stream))
}
