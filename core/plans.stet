// A solution as the caller sees it, with bins in place of their indexes.

import ./fraction { Fraction }
import ./histogram { Histogram, Mass }
import ./problem { IndexMove, Problem, is_in_listing_order, used_at }
import ./solver { Solution }
import ./weights { weighted_use_is_limited }

// `work` is the mass times the cost of moving one unit between the two bins.
pub data Move<Bin> { from: Bin, to: Bin, mass: Mass, work: i128 }

// The moves that reshape one histogram into another. The distance is their total work.
pub data Plan<Bin> { distance: i128, moves: List<Move<Bin>> }

// The same, for histograms that each weigh 1. The moves are in units of 1 / `common_total`, so the
// distance is their total work divided by that total.
pub data ShapePlan<Bin> { distance: Fraction, common_total: Mass, moves: List<Move<Bin>> }

pub fn plan_of<Bin: Owned + Copy>(
  solution: Solution,
  problem: Problem,
  from: Histogram<Bin>,
  to: Histogram<Bin>,
) -> Plan<Bin> {
  spec fits =
    problem.supply == from.masses and problem.demand == to.masses and problem.allows(solution.moves)

  claim result.distance == solution.distance
  claim result.moves.sum(move => move.work) == problem.work(solution.moves)
  claim result.moves.sum(move => move.mass) == solution.moves.sum(move => move.mass)
  claim result.mass_in_place() == problem.mass_in_place(solution.moves)
  claim result.names(solution.moves, from, to)
  claim every at, move in solution.moves {
    result.moves[at].work == result.moves[at].mass * problem.unit_cost(move.from, move.to)
  }

  claim every bin: Bin {
    if fits { result.taken_from(bin) <= from.mass_at(bin) }
  } by {
    listings_add_up(solution.moves, move => move.from, from, bin)
  }

  claim every bin: Bin {
    if fits { result.brought_to(bin) <= to.mass_at(bin) }
  } by {
    listings_add_up(solution.moves, move => move.to, to, bin)
  }

  moves = solution.moves.map(move => Move {
    from: from.bins[move.from],
    to: to.bins[move.to],
    mass: move.mass,
    work: i128(move.mass) * problem.cost(move.from, move.to),
  })

  Plan { distance: solution.distance, moves }
}

// The moves go between listings, stay within each one's mass, and are in the listings' order. A
// plan only shows bins, which may repeat, so `moves` stands for the listings that it used.
pub spec fn follows_listings<Bin: Owned + Copy>(
  plan: Plan<Bin>,
  problem: Problem,
  from: Histogram<Bin>,
  to: Histogram<Bin>,
) -> Bool {
  any moves: List<IndexMove> {
    plan.names(moves, from, to) and problem.allows(moves) and is_in_listing_order(moves)
  }
}

// The plan has just these moves, in this order, with the histograms' bins in place of the indexes.
spec fn Plan.names<Bin: Owned + Copy>(
  self,
  moves: [IndexMove],
  from: Histogram<Bin>,
  to: Histogram<Bin>,
) -> Bool {
  @moves.size == moves.size and every at, move in moves {
    move.from < from.bins.size
      and identical(@moves[at].from, from.bins[move.from])
      and move.to < to.bins.size
      and identical(@moves[at].to, to.bins[move.to])
      and @moves[at].mass == move.mass
  }
}

pub spec fn Plan.mass_in_place(self) -> Int {
  @moves.sum(move => if move.work == 0 { move.mass } else { 0 })
}

pub spec fn Plan.taken_from(self, bin: Bin) -> Int { used_at_bin(@moves, move => move.from, bin) }

pub spec fn Plan.brought_to(self, bin: Bin) -> Int { used_at_bin(@moves, move => move.to, bin) }

pub spec fn ShapePlan.taken_from(self, bin: Bin) -> Int {
  used_at_bin(@moves, move => move.from, bin)
}

pub spec fn ShapePlan.brought_to(self, bin: Bin) -> Int {
  used_at_bin(@moves, move => move.to, bin)
}

// Like `used_at`, but for the caller's own bins, so it adds up all of a bin's listings.
spec fn used_at_bin<Bin>(moves: [Move<Bin>], bin_of: fn(Move<Bin>) -> Bin, bin: Bin) -> Int {
  moves.sum(move => if identical(bin_of(move), bin) { move.mass } else { 0 })
}

// A bin may be listed more than once. Moves that stay within each listing stay within their total.
proof fn listings_add_up<Bin: Owned + Copy>(
  moves: [IndexMove],
  index_of: fn(IndexMove) -> Int,
  histogram: Histogram<Bin>,
  bin: Bin,
) {
  require every move in moves { 0 <= index_of(move) < histogram.bins.size }
  require every index in 0..histogram.masses.size {
    used_at(moves, index_of, index) <= histogram.masses[index]
  }

  claim moves.sum(move => if identical(histogram.bins[index_of(move)], bin) {
    move.mass
  } else {
    0
  }) <= histogram.mass_at(bin)

  // A weight of 1 on this bin's listings, and 0 on the others, makes a weighted total count just
  // this bin.
  weights = histogram.bins.map(each => if identical(each, bin) { i128(1) } else { i128(0) })
  weighted_use_is_limited(moves, index_of, weights, histogram.masses)
}
