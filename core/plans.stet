// A solution as the caller sees it, with bins in place of their indexes.

import ./histogram { Histogram, Mass }
import ./problem { Problem }
import ./solver { Solution }

// `work` is the mass times the cost of moving one unit between the two bins.
pub data Move<Bin> { from: Bin, to: Bin, mass: Mass, work: i128 }

// The moves that reshape one histogram into another. The distance is their total work.
pub data Plan<Bin> { distance: i128, moves: List<Move<Bin>> }

pub fn plan_of<Bin: Owned + Copy>(
  solution: Solution,
  problem: Problem,
  from: Histogram<Bin>,
  to: Histogram<Bin>,
) -> Plan<Bin> {
  moves = solution.moves.map(move => Move {
    from: from.bins[move.from],
    to: to.bins[move.to],
    mass: move.mass,
    work: i128(move.mass) * problem.cost(move.from, move.to),
  })

  Plan { distance: solution.distance, moves }
}
