import ./problem { Costs }
import ./track { Track }

// Sources at 0 and 1 on a line, and targets at 1 and 2.
const shift_by_track: Costs = :by_track(Track { from: [0, 1], to: [1, 2] })
const shift_by_table: Costs = :by_table([[1, 2], [0, 1]])

// Whether moves that each have a source, a target and a mass pass, when every bin holds 2.
fn passes(tie_break: TieBreak, costs: Costs, rows: [(Size, Size, Mass)]) -> Bool {
  moves = rows.map(((from, to, mass)) => IndexMove { from, to, mass })
  required = moves.sum(move => Int(move.mass))
  problem = Problem { supply: [2, 2], demand: [2, 2], required, costs }
  if problem.checked_work(moves) is none { panic("the test's moves break a rule") }
  tie_break.check(problem, problem.stops(), moves)
}

fn weighing(weight: u32, from: [i128], to: [i128]) -> TieBreak {
  TieBreak { weight, heights: Heights { from, to } }
}

test "a plan that leaves the most in place passes" {
  (steps, costs) = (weighing(0, [1, 0], [0, 0]), each(shift_by_track, shift_by_table))
  expect passes(steps, costs, [(0, 1, 2), (1, 0, 2)])
  expect passes(steps, costs, [(0, 1, 1), (1, 0, 2)])
  expect passes(steps, costs, [(1, 0, 1)])
}

test "a plan that only carries more to save work passes" {
  squared: Costs = :by_table([[1, 4], [0, 1]])
  expect passes(weighing(10, [22, 11], [11, 0]), squared, [(0, 0, 2), (1, 1, 2)])
}

test "a plan that carries what could stay is refused, whatever the heights" {
  costs = each(shift_by_track, shift_by_table)
  tie_break = weighing(each(0, 1), [each(-1..5), each(-1..3)], [each(-1..3), 0])
  expect not passes(tie_break, costs, [(0, 0, 2), (1, 1, 2)])
  expect not passes(tie_break, costs, [(0, 1, 2), (1, 0, 1)])
}
