// Solves a transport problem. Fast code proposes the moves, and proved checks decide.

import ./heights { Heights, is_lower_bound }
import ./problem { IndexMove, Problem, is_in_listing_order }
import ./simplex
import ./staying { TieBreak, has_no_relay, is_most_in_place }
import ./sweep
import ./track { Stop }

pub data Solution { distance: i128, moves: List<IndexMove> }

pub spec fn is_cheapest(solution: Solution, problem: Problem) -> Bool {
  problem.allows(solution.moves)
    and solution.distance == problem.work(solution.moves)
    and is_lower_bound(solution.distance, problem)
}

pub fn solve(problem: Problem) -> Solution {
  claim is_cheapest(result, problem)
  claim is_in_listing_order(result.moves)
  claim is_most_in_place(problem.mass_in_place(result.moves), result.distance, problem)
  claim if problem.costs is :by_track(_) { has_no_relay(result.moves, problem) }

  stops = problem.stops()
  (proposed, heights, tie_break) = propose(problem, stops)
  moves = proposed.sorted_by(move => (move.from, move.to))
  distance = problem.checked_work(moves) else panic("the solver's moves break a rule")
  if not heights.check_fair(problem, stops) or heights.least_work(problem) != distance {
    panic("the solver's heights don't show that its moves are the cheapest")
  }

  if not tie_break.check(problem, stops, moves) {
    panic("the solver's heights don't show that its moves leave the most in place")
  }

  Solution { distance, moves }
}

fn propose(problem: Problem, stops: [Stop]) -> (List<IndexMove>, Heights, TieBreak) {
  :by_track(track) = problem.costs else return simplex.propose(problem)
  if problem.moves_everything() {
    (moves, heights) = sweep.propose(problem, track, stops)
    return (moves, heights, TieBreak.on_track(problem, stops))
  }

  // Checking the simplex method's own tie break would take a look at every pair.
  (moves, heights, _) = simplex.propose(problem)
  (moves, heights, TieBreak.on_track(problem, stops))
}
