// The earth mover's distance between histograms: the least work that reshapes one into another.

pub module

import ./core/bounds
import ./core/comparison { can_compare, is_true_reason, problem_of }
import ./core/fraction
import ./core/heights { is_lower_bound }
import ./core/histogram
import ./core/order { all_precede, is_in_order, is_listed, is_within }
import ./core/plans { follows_listings, plan_of }
import ./core/ranking { rank }
import ./core/results
import ./core/shape { can_compare_shapes, in_common_units, is_common_total, is_first_reason }
import ./core/solver { solve }
import ./core/staying { is_most_in_place }
import ./core/track { distance_around }

pub type Histogram<Bin: Owned + Copy> = histogram.Histogram<Bin>
pub type HistogramError = histogram.HistogramError
pub type Mass = histogram.Mass
pub type Ground<Bin> = comparison.Ground<Bin>
pub type Circumference = track.Circumference
pub type Amount = comparison.Amount
pub type CompareError = comparison.CompareError
pub type Move<Bin> = plans.Move<Bin>
pub type Plan<Bin> = plans.Plan<Bin>
pub type Neighbor<Bin> = results.Neighbor<Bin>
pub type Ranking<Bin> = results.Ranking<Bin>
pub type Fraction = fraction.Fraction
pub type Denominator = fraction.Denominator
pub type ShapeError = shape.ShapeError
pub type ShapePlan<Bin> = plans.ShapePlan<Bin>
pub type ShapeNeighbor<Bin> = results.ShapeNeighbor<Bin>
pub type ShapeRanking<Bin> = results.ShapeRanking<Bin>

// The first candidate that can't be compared with the query, and why.
pub data CandidateError { index: Size, reason: CompareError }

CandidateError is Shown {
  fn text(self) -> Text { "candidate {@index}: {@reason}" }
}

// The same, for a search by shape.
pub data ShapeCandidateError { index: Size, reason: ShapeError }

ShapeCandidateError is Shown {
  fn text(self) -> Text { "candidate {@index}: {@reason}" }
}

// Makes a histogram whose bins are 0, 1, 2 and so on.
pub fn from_counts(counts: [Int]) -> Histogram<Int> fails HistogramError {
  claim fails == (counts.any(count => count < 0) or counts.sum() > Int.max_value())
  claim if succeeds {
    every bin: Int { result.mass_at(bin) == (counts.get(bin) else 0) }
  }

  claim if succeeds {
    result.bins == range_list(0, counts.size).filter(bin => counts[bin] > 0)
  }

  claim if fails error {
    if counts.find_where(count => count < 0) is some(first) {
      error == :negative_mass(first)
    } else {
      error == :total_too_large
    }
  }

  pairs = List.filled_by(counts.size, bin => (Int(bin), counts[bin]))
  prove every n in 0..=pairs.size {
    pairs[..n].filter(pair => pair.1 > 0).map(pair => pair.0)
      == range_list(0, n).filter(bin => counts[bin] > 0)
  }

  Histogram.of(pairs)
}

// The ground for bins that are their own positions on a line.
pub fn line() -> Ground<Int> {
  claim every from: Int {
    every to: Int { result.cost(from, to) == max(from - to, to - from) }
  }

  :line(own_position)
}

// The ground for bins that are their own positions on a circle, such as `circle(24)` for hours.
pub fn circle(circumference: Circumference) -> Ground<Int> {
  claim every from: Int {
    every to: Int {
      result.cost(from, to) == distance_around(from, to, circumference)
    }
  }

  :circle(own_position, circumference)
}

fn own_position(bin: Int) -> Int { bin }

// Returns the cheapest way to move `from` into the shape of `to`, and its cost. If several are
// cheapest, it's one that leaves the most mass in place, on moves that cost nothing.
pub fn plan<Bin: Owned + Copy>(
  from: Histogram<Bin>,
  to: Histogram<Bin>,
  ground: Ground<Bin>,
  amount: Amount = :all,
) -> Plan<Bin> fails CompareError {
  claim fails == not can_compare(from, to, ground, amount)
  claim if fails reason { is_true_reason(reason, from, to, ground, amount) }

  // It moves exactly the required mass.
  claim if succeeds {
    result.moves.sum(move => move.mass) == amount.mass(from.total, to.total)
  }

  // No bin gives more than it holds, or gets more than `to` has there.
  claim if succeeds {
    every bin: Bin {
      result.taken_from(bin) <= from.mass_at(bin) and result.brought_to(bin) <= to.mass_at(bin)
    }
  }

  // Its cost equals the reported distance.
  claim if succeeds {
    result.distance == result.moves.sum(move => move.work)
      and every move in result.moves { move.work == move.mass * ground.cost(move.from, move.to) }
  }

  // No other plan is cheaper.
  claim if succeeds {
    is_lower_bound(result.distance, problem_of(from, to, ground, amount))
  }

  // None that's as cheap leaves more in place, and on a line or a circle none at all does.
  claim if succeeds {
    is_most_in_place(result.mass_in_place(), result.distance, problem_of(from, to, ground, amount))
  }

  // On a line or a circle, no place both sends mass to another and receives mass from another.
  claim if succeeds and ground is not :custom(_) {
    every arrival in result.moves {
      every departure in result.moves {
        if arrival.work > 0 and departure.work > 0 { ground.cost(departure.from, arrival.to) > 0 }
      }
    }
  }

  // The moves are in order of source and then of target, as the histograms list them.
  claim if succeeds {
    follows_listings(result, problem_of(from, to, ground, amount), from, to)
  }

  problem = problem_of(from, to, ground, amount)
  plan_of(solve(problem), problem, from, to)
}

// Returns a number that's never above the distance, in a fraction of the time that `plan` takes.
pub fn lower_bound<Bin: Owned + Copy>(
  from: Histogram<Bin>,
  to: Histogram<Bin>,
  ground: Ground<Bin>,
  amount: Amount = :all,
) -> i128 fails CompareError {
  claim fails == not can_compare(from, to, ground, amount)
  claim if fails reason { plan(from, to, ground, amount) fails reason }
  claim if succeeds { result >= 0 }
  claim if succeeds and plan(from, to, ground, amount) returns found { result <= found.distance }

  bounds.lower_bound(problem_of(from, to, ground, amount))
}

// Returns the `count` candidates that the query is cheapest to move onto, or all of them if there
// are fewer. Ties go to the earlier candidate. It fails if `plan` would for any candidate, even one
// that's too far away to be a neighbor.
pub fn nearest<Bin: Owned + Copy>(
  query: Histogram<Bin>,
  candidates: [Histogram<Bin>],
  count: Size,
  ground: Ground<Bin>,
  amount: Amount = :all,
) -> Ranking<Bin> fails CandidateError {
  claim fails == any candidate in candidates { not can_compare(query, candidate, ground, amount) }

  // A refusal names the first candidate that can't be compared, with the reason that `plan` gives.
  claim if fails error {
    error.index < candidates.size
      and (plan(query, candidates[error.index], ground, amount) fails error.reason)
      and every earlier in candidates[..error.index] { can_compare(query, earlier, ground, amount) }
  }

  claim if succeeds {
    result.neighbors.size == min(count, candidates.size) and is_in_order(result.neighbors)
  }

  // Each neighbor has the plan that `plan` gives for it.
  claim if succeeds {
    every neighbor in result.neighbors {
      neighbor.index < candidates.size
        and if plan(query, candidates[neighbor.index], ground, amount) returns found {
          identical(neighbor.plan, found)
        }
    }
  }

  // No candidate that's left out would have ranked ahead of a neighbor.
  claim if succeeds {
    every index, candidate in candidates {
      if not is_listed(result.neighbors, index)
          and plan(query, candidate, ground, amount) returns found {
        all_precede(result.neighbors, found.distance, index)
      }
    }
  }

  lower_bounds = List.filled_by(candidates.size, index => {
    lower_bound(query, candidates[index], ground, amount) catch reason {
      fail CandidateError { index, reason }
    }
  })

  (neighbors, skipped) = rank(lower_bounds, count, index => Neighbor<Bin> {
    index,
    plan: plan(query, candidates[index], ground, amount) catch _ {
      panic("a candidate that has a bound has a plan")
    },
  })

  Ranking { neighbors, skipped }
}

// Returns the cheapest way to move a share of `from` into the shape of `to`, where each of them
// weighs exactly 1.
pub fn plan_by_shape<Bin: Owned + Copy>(
  from: Histogram<Bin>,
  to: Histogram<Bin>,
  ground: Ground<Bin>,
  share: Fraction = Fraction(1, 1),
) -> ShapePlan<Bin> fails ShapeError {
  claim fails == not can_compare_shapes(from, to, ground, share)
  claim if fails reason { is_first_reason(reason, from, to, ground, share) }
  claim if succeeds { is_common_total(result.common_total, from, to, share) }

  // It moves exactly the share.
  claim if succeeds {
    share.equals(result.moves.sum(move => move.mass), result.common_total)
  }

  // No bin gives or gets more than its part of the whole.
  claim every bin: Bin {
    if succeeds {
      result.taken_from(bin) * from.total <= from.mass_at(bin) * result.common_total
        and result.brought_to(bin) * to.total <= to.mass_at(bin) * result.common_total
    }
  }

  // Its cost equals the reported distance.
  claim if succeeds {
    result.distance.equals(result.moves.sum(move => move.work), result.common_total)
      and every move in result.moves { move.work == move.mass * ground.cost(move.from, move.to) }
  }

  // Its moves are those of `plan` in common units, so they're the cheapest, leave the most in
  // place, and are in order.
  claim if succeeds
      and in_common_units(from, to, share) returns (source, target, mass)
      and plan(source, target, ground, :exactly(mass)) returns found {
    identical(result.moves, found.moves)
  }

  (source, target, mass) = in_common_units(from, to, share)
  found = plan(source, target, ground, :exactly(mass)) catch reason { fail shape.refusal(reason) }
  prove every bin: Bin {
    found.taken_from(bin) * from.total <= from.mass_at(bin) * source.total
      and found.brought_to(bin) * to.total <= to.mass_at(bin) * target.total
  } by {
    histogram.same_part_by_bin(source, from, bin)  // Scaling keeps each source's part of the whole,
    histogram.same_part_by_bin(target, to, bin)    // and each target's.
  }

  ShapePlan {
    distance: Fraction(found.distance, source.total),
    common_total: source.total,
    moves: found.moves,
  }
}

// Returns a fraction that's never above the distance by shape, more quickly than `plan_by_shape`.
pub fn lower_bound_by_shape<Bin: Owned + Copy>(
  from: Histogram<Bin>,
  to: Histogram<Bin>,
  ground: Ground<Bin>,
  share: Fraction = Fraction(1, 1),
) -> Fraction fails ShapeError {
  claim fails == not can_compare_shapes(from, to, ground, share)
  claim if fails reason { plan_by_shape(from, to, ground, share) fails reason }
  claim if succeeds { result.numerator >= 0 }
  claim if succeeds and plan_by_shape(from, to, ground, share) returns found {
    result <= found.distance
  }

  (source, target, mass) = in_common_units(from, to, share)
  work = lower_bound(source, target, ground, :exactly(mass)) catch reason {
    fail shape.refusal(reason)
  }

  bound = Fraction(work, source.total)
  prove every distance: Fraction {
    every more: i128 {
      if work <= more and distance.equals(more, source.total) { bound <= distance }
    }
  } by {
    fraction.numerators_decide(bound, distance, work, more, source.total)
  }

  bound
}

// Returns up to `count` of the candidates that are nearest to the query by shape, and none that's
// further than the limit. Ties go to the earlier candidate. It fails if `plan_by_shape` would for
// any candidate, even one that's too far away to be a neighbor.
pub fn nearest_by_shape<Bin: Owned + Copy>(
  query: Histogram<Bin>,
  candidates: [Histogram<Bin>],
  count: Size,
  ground: Ground<Bin>,
  share: Fraction = Fraction(1, 1),
  limit: Fraction? = none,
) -> ShapeRanking<Bin> fails ShapeCandidateError {
  claim fails
    == any candidate in candidates { not can_compare_shapes(query, candidate, ground, share) }

  // A refusal names the first candidate that can't be compared, with its plan's reason.
  claim if fails error {
    error.index < candidates.size
      and (plan_by_shape(query, candidates[error.index], ground, share) fails error.reason)
      and every earlier in candidates[..error.index] {
        can_compare_shapes(query, earlier, ground, share)
      }
  }

  claim if succeeds {
    result.neighbors.size <= count and is_in_order(result.neighbors)
  }

  // Each neighbor is within the limit, and has the plan that `plan_by_shape` gives for it.
  claim if succeeds {
    every neighbor in result.neighbors {
      neighbor.index < candidates.size
        and is_within(neighbor.plan.distance, limit)
        and if plan_by_shape(query, candidates[neighbor.index], ground, share) returns found {
          identical(neighbor.plan, found)
        }
    }
  }

  // A candidate within the limit is only left out if a full count of neighbors ranks ahead of it.
  claim if succeeds {
    every index, candidate in candidates {
      if not is_listed(result.neighbors, index)
          and plan_by_shape(query, candidate, ground, share) returns found
          and is_within(found.distance, limit) {
        result.neighbors.size == count and all_precede(result.neighbors, found.distance, index)
      }
    }
  }

  lower_bounds = List.filled_by(candidates.size, index => {
    lower_bound_by_shape(query, candidates[index], ground, share) catch reason {
      fail ShapeCandidateError { index, reason }
    }
  })

  // The prover is slow to find this by itself, and a caller's release may have to wait for it.
  prove every index, bound in lower_bounds {
    if plan_by_shape(query, candidates[index], ground, share) returns found {
      bound <= found.distance
    }
  }

  (neighbors, skipped) = rank(
    lower_bounds,
    count,
    index => ShapeNeighbor<Bin> {
      index,
      plan: plan_by_shape(query, candidates[index], ground, share) catch _ {
        panic("a candidate that has a bound has a plan")
      },
    },
    limit,
  )

  ShapeRanking { neighbors, skipped }
}
