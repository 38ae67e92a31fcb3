// What a search returns.

import ./fraction { Fraction }
import ./order { Ranked }
import ./plans { Plan, ShapePlan }

// A candidate, by its index in the collection, and the plan that moves the query onto it.
pub data Neighbor<Bin> { index: Size, plan: Plan<Bin> }

// The neighbors, nearest first, and the number of candidates that a bound alone ruled out.
pub data Ranking<Bin> { neighbors: List<Neighbor<Bin>>, skipped: Size }

// The same two, for a search by shape.
pub data ShapeNeighbor<Bin> { index: Size, plan: ShapePlan<Bin> }
pub data ShapeRanking<Bin> { neighbors: List<ShapeNeighbor<Bin>>, skipped: Size }

// The searches' claims read a neighbor through these, so each one claims which field it gives.
pub Neighbor<Bin: Owned + Copy> is Ranked {
  fn candidate(self) -> Size {
    claim result == @index

    @index
  }

  fn distance(self) -> i128 {
    claim result == @plan.distance

    @plan.distance
  }
}

pub ShapeNeighbor<Bin: Owned + Copy> is Ranked {
  fn candidate(self) -> Size {
    claim result == @index

    @index
  }

  fn distance(self) -> Fraction {
    claim result == @plan.distance

    @plan.distance
  }
}
