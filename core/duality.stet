// The lemmas behind `Heights.least_work`.

part of heights

// If no unit's discounted charge is above its cost, then no plan costs less than the charges with
// every discount claimed in full.
proof fn weak_duality(
  problem: Problem,
  moves: [IndexMove],
  drop: Int,
  source_discounts: [i128],
  target_discounts: [i128],
) {
  require problem.allows(moves)
  require source_discounts.size == problem.supply.size, source_discounts.all(each => each >= 0)
  require target_discounts.size == problem.demand.size, target_discounts.all(each => each >= 0)
  require every from in 0..source_discounts.size {
    every to in 0..target_discounts.size {
      drop - source_discounts[from] - target_discounts[to] <= problem.unit_cost(from, to)
    }
  }

  claim problem.required * drop
      - weighted(source_discounts, problem.supply)
      - weighted(target_discounts, problem.demand)
    <= problem.work(moves)

  charges_are_covered(problem, moves, drop, source_discounts, target_discounts)
  discounts_are_limited(moves, move => move.from, source_discounts, problem.supply)
  discounts_are_limited(moves, move => move.to, target_discounts, problem.demand)
}

proof fn charges_are_covered(
  problem: Problem,
  moves: [IndexMove],
  drop: Int,
  source_discounts: [i128],
  target_discounts: [i128],
) {
  require every move in moves {
    move.from < source_discounts.size
      and move.to < target_discounts.size
      and drop - source_discounts[move.from] - target_discounts[move.to]
        <= problem.unit_cost(move.from, move.to)
  }

  claim moves.sum(move => move.mass) * drop
      - moves.sum(move => move.mass * source_discounts[move.from])
      - moves.sum(move => move.mass * target_discounts[move.to])
    <= problem.work(moves)

  if moves.last() is some(move) {
    charges_are_covered(problem, moves[..moves.size - 1], drop, source_discounts, target_discounts)
  }
}

// Moves that stay within each bin's mass can't claim more than that mass's discounts.
pub proof fn discounts_are_limited(
  moves: [IndexMove],
  bin_of: fn(IndexMove) -> Int,
  discounts: [i128],
  masses: [Mass],
) {
  require discounts.size == masses.size, discounts.all(each => each >= 0)
  require every move in moves { 0 <= bin_of(move) < masses.size }
  require every bin in 0..masses.size { used_at(moves, bin_of, bin) <= masses[bin] }
  claim moves.sum(move => move.mass * discounts[bin_of(move)]) <= weighted(discounts, masses)

  prove every n in 0..=masses.size {
    moves.sum(move => if bin_of(move) < n { move.mass * discounts[bin_of(move)] } else { 0 })
      <= range_list(0, n).sum(bin => discounts[bin] * masses[bin])
  } by {
    if n > 0 { one_more_bin(moves, bin_of, discounts, n - 1) }
  }
}

proof fn one_more_bin(
  moves: [IndexMove],
  bin_of: fn(IndexMove) -> Int,
  discounts: [i128],
  bin: Int,
) {
  require 0 <= bin < discounts.size
  require every move in moves { 0 <= bin_of(move) < discounts.size }
  claim moves.sum(move => if bin_of(move) < bin + 1 {
    move.mass * discounts[bin_of(move)]
  } else {
    0
  })
    == moves.sum(move => if bin_of(move) < bin { move.mass * discounts[bin_of(move)] } else { 0 })
      + discounts[bin] * used_at(moves, bin_of, bin)

  if not moves.is_empty() {
    one_more_bin(moves[..moves.size - 1], bin_of, discounts, bin)
  }
}
