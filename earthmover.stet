// The earth mover's distance between histograms: the least work that reshapes one into another.

pub module

import ./core/bounds
import ./core/comparison { problem_of }
import ./core/histogram
import ./core/problem
import ./core/solver { solve }
import ./core/track

pub type Histogram<Bin: Owned + Copy> = histogram.Histogram<Bin>
pub type HistogramError = histogram.HistogramError
pub type Mass = histogram.Mass
pub type Ground<Bin> = comparison.Ground<Bin>
pub type Circumference = track.Circumference
pub type Amount = comparison.Amount
pub type CompareError = comparison.CompareError
pub type Move<Bin> = problem.Move<Bin>
pub type Plan<Bin> = solver.Plan<Bin>

// Makes a histogram whose bins are 0, 1, 2 and so on.
pub fn from_counts(counts: [Int]) -> Histogram<Int> fails HistogramError {
  Histogram.of(List.filled_by(counts.size, bin => (Int(bin), counts[bin])))
}

// The ground for bins that are their own positions on a line.
pub fn line() -> Ground<Int> { :line(own_position) }

// The ground for bins that are their own positions on a circle, such as `circle(24)` for hours.
pub fn circle(circumference: Circumference) -> Ground<Int> { :circle(own_position, circumference) }

fn own_position(bin: Int) -> Int { bin }

// Returns the cheapest way to move `from` into the shape of `to`, and its cost.
pub fn plan<Bin: Owned + Copy>(
  from: Histogram<Bin>,
  to: Histogram<Bin>,
  ground: Ground<Bin>,
  amount: Amount = :all,
) -> Plan<Bin> fails CompareError {
  with_bins(solve(problem_of(from, to, ground, amount)), from.bins, to.bins)
}

// Returns a number that's never above the distance, in a fraction of the time that `plan` takes.
pub fn lower_bound<Bin: Owned + Copy>(
  from: Histogram<Bin>,
  to: Histogram<Bin>,
  ground: Ground<Bin>,
  amount: Amount = :all,
) -> i128 fails CompareError {
  bounds.lower_bound(problem_of(from, to, ground, amount))
}

// Replaces the indexes in a plan with the bins that they stand for.
fn with_bins<Bin: Owned + Copy>(indexed: Plan<Size>, sources: [Bin], targets: [Bin]) -> Plan<Bin> {
  moves = indexed.moves.map(move => Move {
    from: sources[move.from],
    to: targets[move.to],
    mass: move.mass,
  })

  Plan { distance: indexed.distance, moves }
}
