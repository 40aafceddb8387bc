// Finds settings from 0 to 1 that bring a few margins up to zero, or as near as they'll come, by
// successive linear programming. It knows nothing about milk. Unlike least squares, it stops just
// at a limit, and gives up nothing of a dear margin for a cheap one.

// The furthest that a setting may move starts wide, and narrows until straight lines are exact.
const first_reach = 0.3
const narrowing = 0.85
const fastest_narrowing = 0.25
const last_reach = 1e-6

// A step costs next to nothing, which is enough that it's taken only if it helps some margin.
const cost_of_step = 1e-6

const negligible = 1e-9
const max_pivots = 500

type Vector = List<F64>

// `cost` is that of each unit by which it's below zero.
pub data Margin { size: F64, cost: F64 }

data Move { setting: Int, length: F64 }

pub fn raise(take start: Vector, margins_at: fn([F64]) -> List<Margin>) -> Vector {
  var settings = start, reach = first_reach
  while reach > last_reach {
    moves = moves_within(settings, reach)
    here = margins_at(settings)
    var effects = moves.map(move => {
      there = margins_at(moved(copy settings, move, 1.0))
      List.filled_by(here.size, at => (there[at].size - here[at].size) / reach)
    })

    scaled = here.map(it => Margin { ..it, size: it.size / reach })
    var shares = best_shares(scaled, effects)

    // Where a margin bends, going both ways at once can seem to help.
    while lesser_of_both_ways(moves, shares) is some(at) {
      effects[at].fill(0.0)
      shares = best_shares(scaled, effects)
    }

    for at, move in moves { settings = moved(settings, move, shares[at]) }

    // Once the steps are short, it's closing in.
    reach *= (4.0 * (shares.max() else 0.0)).clamp(fastest_narrowing, narrowing)
  }

  settings
}

fn moves_within(settings: [F64], reach: F64) -> List<Move> {
  var moves = List<Move>()
  for setting, now in settings {
    if now < 1.0 { moves.push(Move { setting, length: min(reach, 1.0 - now) }) }
    if now > 0.0 { moves.push(Move { setting, length: -min(reach, now) }) }
  }

  moves
}

fn lesser_of_both_ways(moves: [Move], shares: [F64]) -> Int? {
  for at in 1..moves.size {
    if moves[at - 1].setting == moves[at].setting and min(shares[at - 1], shares[at]) > negligible {
      return [at - 1, at].min_by(it => shares[it] * moves[it].length.abs())
    }
  }

  none
}

fn moved(take settings: Vector, move: Move, share: F64) -> Vector {
  settings[move.setting] = (settings[move.setting] + share * move.length).clamp(0.0, 1.0)
  settings
}

// How much of each move to make, from 0 to 1, if their effects add up. The unknowns are those
// shares, and then what each margin still lacks.
fn best_shares(margins: [Margin], effects: [Vector]) -> Vector {
  count = effects.size + margins.size
  made_up = List.filled_by(margins.size, at => {
    effects.map(effect => effect[at]) + only(at, 1.0, margins.size) + [margins[at].size]
  })

  at_most_whole = List.filled_by(effects.size, at => only(at, -1.0, count) + [1.0])
  costs = effects.map(_ => cost_of_step) + margins.map(it => it.cost)
  cheapest(costs, made_up + at_most_whole)[..effects.size]
}

fn only(place: Int, value: F64, size: Int) -> Vector {
  List.filled_by(size, at => if at == place { value } else { 0.0 })
}

// The cheapest unknowns that are none below zero, and leave no row below zero, by the dual simplex
// method. A row has a factor for each unknown, and then a constant. No cost may be below zero.
fn cheapest(take costs: Vector, take rows: List<Vector>) -> Vector {
  count = costs.size

  // Each pivot swaps what a row stands for with what a column does. A column's value is 0.
  var in_column = List.filled_by(count, at => at)
  var in_row = List.filled_by(rows.size, at => count + at)
  for _ in 0..max_pivots {
    row = List.filled_by(rows.size, at => at).min_by(at => rows[at][count]) else break
    if rows[row][count] > -negligible { break }
    helpful = List.filled_by(count, at => at).filter(at => rows[row][at] > negligible)
    column = helpful.min_by(at => costs[at] / rows[row][at]) else break
    factor = rows[row][column]
    var solved = rows[row].map(it => -it / factor)
    solved[column] = 1.0 / factor
    for edit other in rows { substitute(edit other, column, solved) }
    substitute(edit costs, column, solved)
    rows[row] = solved
    (in_row[row], in_column[column]) = (in_column[column], in_row[row])
  }

  List.filled_by(count, unknown => in_row.find(unknown).map(row => rows[row][count]) else 0.0)
}

fn substitute(edit row: Vector, column: Int, solved: [F64]) {
  factor = replace(edit row[column], 0.0)
  for at in 0..row.size { row[at] += factor * solved[at] }
}

// The least of x + y, where x + 2y is at least 4 and 3x + y at least 7.
expect cheapest([1.0, 1.0], [[1.0, 2.0, -4.0], [3.0, 1.0, -7.0]]).map(it => it.to_fixed(6))
  == ["2.000000", "1.000000"]

test "a cheap margin comes as near as a dear one allows, and a setting with no part stays put" {
  // Their product has to be at least 0.18, and the first would be 0 if it could.
  found = raise([0.5, 0.5, 0.3], it => [
    Margin { size: it[0] * it[1] - 0.18, cost: 1000.0 },
    Margin { size: -it[0], cost: 1.0 },
  ])
  expect found.map(it => it.to_fixed(5)) == ["0.18000", "1.00000", "0.30000"]
}
