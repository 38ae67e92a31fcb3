// Totals in which each bin's mass has a weight, and a lemma about them.

import ./histogram { Mass }
import ./problem { IndexMove, used_at }

pub spec fn weighted(weights: [i128], masses: [Mass]) -> Int {
  range_list(0, min(weights.size, masses.size)).sum(bin => weights[bin] * masses[bin])
}

// Moves that stay within each bin's mass also stay within the bins' weighted total.
pub proof fn weighted_use_is_limited(
  moves: [IndexMove],
  bin_of: fn(IndexMove) -> Int,
  weights: [i128],
  masses: [Mass],
) {
  require weights.size == masses.size, weights.all(each => each >= 0)
  require every move in moves { 0 <= bin_of(move) < masses.size }
  require every bin in 0..masses.size { used_at(moves, bin_of, bin) <= masses[bin] }
  claim moves.sum(move => move.mass * weights[bin_of(move)]) <= weighted(weights, masses)

  prove every n in 0..=masses.size {
    moves.sum(move => if bin_of(move) < n { move.mass * weights[bin_of(move)] } else { 0 })
      <= range_list(0, n).sum(bin => weights[bin] * masses[bin])
  } by {
    if n > 0 { one_more_bin(moves, bin_of, weights, n - 1) }
  }
}

proof fn one_more_bin(moves: [IndexMove], bin_of: fn(IndexMove) -> Int, weights: [i128], bin: Int) {
  require 0 <= bin < weights.size
  require every move in moves { 0 <= bin_of(move) < weights.size }
  claim moves.sum(move => if bin_of(move) < bin + 1 {
    move.mass * weights[bin_of(move)]
  } else {
    0
  })
    == moves.sum(move => if bin_of(move) < bin { move.mass * weights[bin_of(move)] } else { 0 })
      + weights[bin] * used_at(moves, bin_of, bin)

  if not moves.is_empty() { one_more_bin(moves[..moves.size - 1], bin_of, weights, bin) }
}
