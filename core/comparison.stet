// Turns two histograms and a caller's choices into a transport problem.

import ./histogram { Histogram }
import ./problem { Problem }

// What it costs to move one unit of mass between two bins.
pub type Ground<Bin> = custom(fn(Bin, Bin) -> Int)

pub type CompareError = unequal_totals(Int, Int) | negative_cost(Int)

CompareError is Shown {
  fn text(self) -> Text {
    match self {
      :unequal_totals(from, to) => "the total masses differ: {from} and {to}"
      :negative_cost(cost) => "a move has the negative cost {cost}"
    }
  }
}

pub fn problem_of<Bin: Owned + Copy>(
  from: Histogram<Bin>,
  to: Histogram<Bin>,
  ground: Ground<Bin>,
) -> Problem fails CompareError {
  if from.total != to.total { fail :unequal_totals(from.total, to.total) }
  costs = match ground {
    :custom(cost) => from.bins.map(source => to.bins.map(target => checked(cost(source, target))))
  }

  Problem { supply: from.masses, demand: to.masses, required: from.total, costs }
}

fn checked(cost: Int) -> u64 fails CompareError { u64.of(cost) else fail :negative_cost(cost) }
