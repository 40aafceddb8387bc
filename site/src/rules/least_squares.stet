// Finds inputs that bring a few errors as near to zero as they'll go, by the Levenberg–Marquardt
// method. It knows nothing about milk.

const max_attempts = 100
const longest_step = 1.0
const good_enough = 1e-16
const shortest_step = 1e-7

// Slopes are measured over a wide step, since errors that come from rounded numbers are jagged.
const slope_step = 0.2

// Damping shortens a step. It's eased after a step that helped, and raised after one that didn't.
const first_damping = 1e-3
const least_damping = 1e-12
const hopeless_damping = 10.0

type Vector = List<F64>

pub fn minimize(take start: Vector, errors_at: fn([F64]) -> Vector) -> Vector {
  var inputs = start, damping = first_damping
  var errors = errors_at(inputs)
  var slopes = slopes_at(inputs, errors_at)
  for _ in 0..max_attempts {
    if dot(errors, errors) < good_enough or damping > hopeless_damping { break }
    step = best_step(slopes, errors, damping)
    if dot(step, step).sqrt() < shortest_step { break }
    trial = List.filled_by(inputs.size, at => inputs[at] + step[at])
    trial_errors = errors_at(trial)
    if dot(trial_errors, trial_errors) < dot(errors, errors) {
      slopes = slopes_at(trial, errors_at)
      (inputs, errors, damping) = (trial, trial_errors, max(damping / 4.0, least_damping))
    } else {
      damping *= 8.0
    }
  }

  inputs
}

// For each input, how fast each error changes with it.
fn slopes_at(inputs: [F64], errors_at: fn([F64]) -> Vector) -> List<Vector> {
  List.filled_by(inputs.size, at => {
    above = errors_at(nudged(inputs, at, slope_step))
    below = errors_at(nudged(inputs, at, -slope_step))
    List.filled_by(above.size, error => (above[error] - below[error]) / (2.0 * slope_step))
  })
}

fn nudged(inputs: [F64], which: Int, amount: F64) -> Vector {
  List.filled_by(inputs.size, at => if at == which { inputs[at] + amount } else { inputs[at] })
}

// The step to where the errors would be least if the slopes held, or as far that way as one may go.
fn best_step(slopes: [Vector], errors: [F64], damping: F64) -> Vector {
  var equations = slopes.map(row => slopes.map(other => dot(row, other)) + [-dot(row, errors)])
  for at in 0..equations.size { equations[at][at] += damping }
  step = solution(equations)
  excess = max(1.0, dot(step, step).sqrt() / longest_step)
  step.map(part => part / excess)
}

// Gauss–Jordan elimination, where each row ends with its right-hand side. The damping keeps every
// pivot above zero, so no rows need swapping.
fn solution(take rows: List<Vector>) -> Vector {
  size = rows.size
  for pivot in 0..size {
    for row in 0..size {
      if row == pivot { continue }
      factor = rows[row][pivot] / rows[pivot][pivot]
      for column in 0..=size { rows[row][column] -= factor * rows[pivot][column] }
    }
  }

  List.filled_by(size, at => rows[at][size] / rows[at][at])
}

fn dot(a: [F64], b: [F64]) -> F64 {
  var sum = 0.0
  for at in 0..a.size { sum += a[at] * b[at] }
  sum
}

expect solution([[2.0, 1.0, 5.0], [1.0, 3.0, 10.0]]) == [1.0, 3.0]

test "two numbers are found from their sum and their product" {
  found = minimize([0.0, 1.0], it => [it[0] + it[1] - 7.0, it[0] * it[1] - 10.0])
  expect found.map(it => it.to_fixed(5)) == ["2.00000", "5.00000"]
}
