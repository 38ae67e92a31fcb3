// A solution as the caller sees it, with bins in place of their indexes.

import ./heights { discounts_are_limited }
import ./histogram { Histogram, Mass }
import ./problem { IndexMove, Problem }
import ./solver { Solution }

// `work` is the mass times the cost of moving one unit between the two bins.
pub data Move<Bin> { from: Bin, to: Bin, mass: Mass, work: i128 }

// The moves that reshape one histogram into another. The distance is their total work.
pub data Plan<Bin> { distance: i128, moves: List<Move<Bin>> }

pub fn plan_of<Bin: Owned + Copy>(
  solution: Solution,
  problem: Problem,
  from: Histogram<Bin>,
  to: Histogram<Bin>,
) -> Plan<Bin> {
  spec fits =
    problem.supply == from.masses and problem.demand == to.masses and problem.allows(solution.moves)

  claim result.distance == solution.distance
  claim result.moves.sum(move => move.work) == problem.work(solution.moves)
  claim result.moves.sum(move => move.mass) == solution.moves.sum(move => move.mass)
  claim result.moves.size == solution.moves.size
  claim every at, move in solution.moves {
    identical(result.moves[at].from, from.bins[move.from])
      and identical(result.moves[at].to, to.bins[move.to])
      and result.moves[at].work == result.moves[at].mass * problem.unit_cost(move.from, move.to)
  }

  claim every bin: Bin {
    if fits { result.taken_from(bin) <= from.mass_at(bin) }
  } by {
    listings_add_up(solution.moves, move => move.from, from, bin)
  }

  claim every bin: Bin {
    if fits { result.brought_to(bin) <= to.mass_at(bin) }
  } by {
    listings_add_up(solution.moves, move => move.to, to, bin)
  }

  moves = solution.moves.map(move => Move {
    from: from.bins[move.from],
    to: to.bins[move.to],
    mass: move.mass,
    work: i128(move.mass) * problem.cost(move.from, move.to),
  })

  Plan { distance: solution.distance, moves }
}

pub spec fn Plan.taken_from(self, bin: Bin) -> Int {
  @moves.sum(move => if identical(move.from, bin) { move.mass } else { 0 })
}

pub spec fn Plan.brought_to(self, bin: Bin) -> Int {
  @moves.sum(move => if identical(move.to, bin) { move.mass } else { 0 })
}

// A bin may be listed more than once. Moves that stay within each listing stay within their total.
proof fn listings_add_up<Bin: Owned + Copy>(
  moves: [IndexMove],
  index_of: fn(IndexMove) -> Int,
  histogram: Histogram<Bin>,
  bin: Bin,
) {
  require every move in moves { 0 <= index_of(move) < histogram.bins.size }
  require every index in 0..histogram.masses.size {
    moves.sum(move => if index_of(move) == index { move.mass } else { 0 })
      <= histogram.masses[index]
  }

  claim moves.sum(move => if identical(histogram.bins[index_of(move)], bin) {
    move.mass
  } else {
    0
  }) <= histogram.mass_at(bin)

  weights = histogram.bins.map(each => if identical(each, bin) { i128(1) } else { i128(0) })
  discounts_are_limited(moves, index_of, weights, histogram.masses)
}
