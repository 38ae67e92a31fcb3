// The network simplex method, which solves a transport problem with any costs.
//
// It keeps a plan as a tree of moves (tree.stet), which gives each bin a height. A move that drops
// further than its score would save something, and a *pivot* swaps such a move into the tree. When
// none is left, the plan is the best. The moves form a table, with a row for each source and a
// column for each target. `optimize` goes through these stages:
//
// 1. Pad the problem, so that all of its mass moves (padding.stet).
// 2. Pick a first plan (start.stet).
// 3. Scan the whole table for pivots, which is enough for most problems (scan.stet).
// 4. If pivots have become scarce, chase each from the last one (chase.stet).
// 5. Read the answer off the tree, without the padding (padding.stet).

part chase, padding, scan, start

import random
import ./heights { Heights }
import ./histogram { Mass }
import ./problem { Costs, IndexMove, Problem, score }
import ./staying { TieBreak }
import ./track { Track }
import ./tree { End, Tree }

// The method finds the plan with the lowest score. A cycle of moves only passes each target once,
// so with a weight far above their number, no gain in what stays can make up for more work.
const cost_weight: u32 = 1 << 31

// Returns the cheapest moves that leave the most in place, and heights that show each of those.
pub fn propose(problem: Problem) -> (List<IndexMove>, Heights, TieBreak) {
  // The tree is quickest with few targets.
  (moves, heights) = if problem.supply.size >= problem.demand.size {
    optimize(problem)
  } else {
    optimize_backward(problem)
  }

  (
    moves,
    Heights { from: heights.from.map(in_costs), to: heights.to.map(in_costs) },
    TieBreak { weight: cost_weight, heights },
  )
}

fn optimize(problem: Problem) -> (List<IndexMove>, Heights) {
  padded = Padded.new(problem)
  var tree = starting_tree(padded)
  if scan_for_pivots(padded, edit tree) is :scarce { chase_pivots(padded, edit tree) }
  padded.read_answer(tree)
}

// A height in the tree adds up the scores along a path, and rounding leaves just their costs.
fn in_costs(height: i128) -> i128 { (height + cost_weight / 2).floor_div(cost_weight) }

fn optimize_backward(problem: Problem) -> (List<IndexMove>, Heights) {
  (moves, heights) = optimize(reversed(problem))
  (
    moves.map(move => IndexMove { from: move.to, to: move.from, mass: move.mass }),
    Heights { from: heights.to.map(height => -height), to: heights.from.map(height => -height) },
  )
}

fn reversed(problem: Problem) -> Problem {
  costs: Costs = match problem.costs {
    :by_table(rows) =>
      :by_table(List.filled_by(problem.demand.size, to => rows.map(row => row[to])))
    :by_track(track) => :by_track(Track { ..track, from: track.to, to: track.from })
  }

  Problem { supply: problem.demand, demand: problem.supply, required: problem.required, costs }
}
