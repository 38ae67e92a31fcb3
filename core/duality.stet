// The lemmas behind `Heights.least_work`.

part of heights

// If no unit's discounted charge is above its cost, then no plan costs less than the charges with
// every discount claimed in full.
proof fn weak_duality(
  problem: Problem,
  moves: [IndexMove],
  drop: Int,
  source_discounts: [i128],
  target_discounts: [i128],
) {
  require problem.allows(moves)
  require source_discounts.size == problem.supply.size, source_discounts.all(each => each >= 0)
  require target_discounts.size == problem.demand.size, target_discounts.all(each => each >= 0)
  require every from in 0..source_discounts.size {
    every to in 0..target_discounts.size {
      drop - source_discounts[from] - target_discounts[to] <= problem.unit_cost(from, to)
    }
  }

  claim problem.required * drop
      - weighted(source_discounts, problem.supply)
      - weighted(target_discounts, problem.demand)
    <= problem.work(moves)

  charges_are_covered(problem, moves, drop, source_discounts, target_discounts)
  weighted_use_is_limited(moves, move => move.from, source_discounts, problem.supply)
  weighted_use_is_limited(moves, move => move.to, target_discounts, problem.demand)
}

proof fn charges_are_covered(
  problem: Problem,
  moves: [IndexMove],
  drop: Int,
  source_discounts: [i128],
  target_discounts: [i128],
) {
  require every move in moves {
    move.from < source_discounts.size
      and move.to < target_discounts.size
      and drop - source_discounts[move.from] - target_discounts[move.to]
        <= problem.unit_cost(move.from, move.to)
  }

  claim moves.sum(move => move.mass) * drop
      - moves.sum(move => move.mass * source_discounts[move.from])
      - moves.sum(move => move.mass * target_discounts[move.to])
    <= problem.work(moves)

  if moves.last() is some(move) {
    charges_are_covered(problem, moves[..moves.size - 1], drop, source_discounts, target_discounts)
  }
}
