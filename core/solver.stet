// Solves a transport problem. Fast code proposes the moves, and proved checks decide.

import ./heights { is_lower_bound }
import ./problem { Move, Problem }
import ./simplex
import ./sweep

// The moves that reshape one histogram into another, and what they cost in all.
pub data Plan<Bin> { distance: i128, moves: List<Move<Bin>> }

pub spec fn is_cheapest(plan: Plan<Size>, problem: Problem) -> Bool {
  problem.allows(plan.moves)
    and plan.distance == problem.work(plan.moves)
    and is_lower_bound(plan.distance, problem)
}

pub fn solve(problem: Problem) -> Plan<Size> {
  claim is_cheapest(result, problem)

  (proposed, heights) = match problem.costs {
    :by_track(track) if problem.moves_everything() => sweep.propose(problem, track)
    :by_track(_) | :by_table(_) => simplex.propose(problem)
  }

  moves = proposed.sorted_by(move => (move.from, move.to))
  distance = problem.checked_work(moves) else panic("the solver's moves break a rule")
  if not heights.check_fair(problem) or heights.least_work(problem) != distance {
    panic("the solver's heights don't show that its moves are the cheapest")
  }

  Plan { distance, moves }
}
