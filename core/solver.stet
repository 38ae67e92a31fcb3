// Solves a transport problem. Fast code proposes the moves, and proved checks decide.

import ./heights { is_lower_bound }
import ./problem { IndexMove, Problem, is_in_listing_order }
import ./simplex
import ./sweep

pub data Solution { distance: i128, moves: List<IndexMove> }

pub spec fn is_cheapest(solution: Solution, problem: Problem) -> Bool {
  problem.allows(solution.moves)
    and solution.distance == problem.work(solution.moves)
    and is_lower_bound(solution.distance, problem)
}

pub fn solve(problem: Problem) -> Solution {
  claim is_cheapest(result, problem)
  claim is_in_listing_order(result.moves)

  stops = problem.stops()
  (proposed, heights) = match problem.costs {
    :by_track(track) if problem.moves_everything() => sweep.propose(problem, track, stops)
    :by_track(_) | :by_table(_) => simplex.propose(problem)
  }

  moves = proposed.sorted_by(move => (move.from, move.to))
  distance = problem.checked_work(moves) else panic("the solver's moves break a rule")
  if not heights.check_fair(problem, stops) or heights.least_work(problem) != distance {
    panic("the solver's heights don't show that its moves are the cheapest")
  }

  Solution { distance, moves }
}
