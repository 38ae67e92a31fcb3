// The lemmas behind `TieBreak.check`.

part of staying

spec fn is_lowest_first(
  moves: [IndexMove],
  bin_of: fn(IndexMove) -> Int,
  levels: [i128],
  masses: [Mass],
) -> Bool {
  levels.size == masses.size and every move in moves {
    0 <= bin_of(move) < levels.size and every bin in 0..masses.size {
      levels[bin] >= levels[bin_of(move)] or used_at(moves, bin_of, bin) == masses[bin]
    }
  }
}

// A plan's score is at least its total drop, and equals it if that's so for each move.
proof fn scores_add_up(tie_break: TieBreak, problem: Problem, moves: [IndexMove], depths: [i128]) {
  require tie_break.is_fair(problem), problem.has_bins_of(moves)
  require depths.size == problem.demand.size
  require every to in 0..depths.size { depths[to] == -tie_break.heights.to[to] }

  spec heights = tie_break.heights.from
  spec drop = moves.sum(move => move.mass * heights[move.from])
    + moves.sum(move => move.mass * depths[move.to])

  claim drop <= tie_break.total_score(problem, moves)
  claim if moves.all(
    move => heights[move.from] + depths[move.to]
      == tie_break.unit_score(problem, move.from, move.to)
  ) {
    drop == tie_break.total_score(problem, moves)
  }

  if moves.last() is some(last) {
    earlier = moves[..moves.size - 1]
    scores_add_up(tie_break, problem, earlier, depths)

    // Without this, the proof can run out of time in a caller whose own claims rely on it.
    prove tie_break.total_score(problem, moves)
      == tie_break.total_score(problem, earlier)
        + last.mass * tie_break.unit_score(problem, last.from, last.to)
  }
}

// Of all the ways to take the same mass from some bins, taking the lowest first has the least total
// level.
proof fn lowest_is_least(
  moves: [IndexMove],
  others: [IndexMove],
  bin_of: fn(IndexMove) -> Int,
  levels: [i128],
  masses: [Mass],
) {
  require 0 < moves.size <= Size.max_items(), is_lowest_first(moves, bin_of, levels, masses)
  require moves.sum(move => move.mass) == others.sum(move => move.mass)
  require every move in others { 0 <= bin_of(move) < masses.size }
  require every bin in 0..masses.size { used_at(others, bin_of, bin) <= masses[bin] }
  claim moves.sum(move => move.mass * levels[bin_of(move)])
    <= others.sum(move => move.mass * levels[bin_of(move)])

  if moves.max_by(move => levels[bin_of(move)]) is some(highest) {
    top = levels[bin_of(highest)]
    prove above(moves, bin_of, levels, top, 0) == 0 and above(others, bin_of, levels, top, 0) == 0
    prove every n in 0..=masses.size {
      above(moves, bin_of, levels, top, n) <= above(others, bin_of, levels, top, n)
    } by {
      if n > 0 {
        one_more_above(moves, bin_of, levels, top, n - 1)
        one_more_above(others, bin_of, levels, top, n - 1)

        // These moves take nothing from above the top, and all there is from below it.
        prove (levels[n - 1] - top) * used_at(moves, bin_of, n - 1)
          <= (levels[n - 1] - top) * used_at(others, bin_of, n - 1)
      }
    }

    all_above(moves, bin_of, levels, top)
    all_above(others, bin_of, levels, top)
  }
}

// How far the mass that's taken from the first `n` bins is above `top`, in total.
spec fn above(
  moves: [IndexMove],
  bin_of: fn(IndexMove) -> Int,
  levels: [i128],
  top: Int,
  n: Int,
) -> Int {
  moves.sum(move => if 0 <= bin_of(move) < min(n, levels.size) {
    move.mass * (levels[bin_of(move)] - top)
  } else {
    0
  })
}

proof fn one_more_above(
  moves: [IndexMove],
  bin_of: fn(IndexMove) -> Int,
  levels: [i128],
  top: Int,
  bin: Int,
) {
  require 0 <= bin < levels.size
  claim above(moves, bin_of, levels, top, bin + 1)
    == above(moves, bin_of, levels, top, bin) + (levels[bin] - top) * used_at(moves, bin_of, bin)

  if not moves.is_empty() {
    one_more_above(moves[..moves.size - 1], bin_of, levels, top, bin)
  }
}

proof fn all_above(moves: [IndexMove], bin_of: fn(IndexMove) -> Int, levels: [i128], top: Int) {
  require every move in moves { 0 <= bin_of(move) < levels.size }
  claim above(moves, bin_of, levels, top, levels.size)
    == moves.sum(move => move.mass * levels[bin_of(move)]) - top * moves.sum(move => move.mass)

  if not moves.is_empty() { all_above(moves[..moves.size - 1], bin_of, levels, top) }
}
