import earthmover {
  Amount, CandidateError, Ground, Histogram, Neighbor, from_counts, line, lower_bound, nearest,
  plan,
}
import ./costs { signed_gap, uphill_cost }
import ./helpers { Collection, grounds }
import ./model { SmallBin, SmallMass, SmallPiles, topped_up, widened }

fn spikes(bins: [Int]) -> List<Histogram<Int>> { bins.map(bin => Histogram.of([(bin, 2)])) }

test "neighbors come nearest first, ties go to the earlier one, and the rest are skipped" {
  ranking = nearest(from_counts([2]), spikes([50, 3, 1, -3, 90]), 2, line())
  expect ranking.neighbors.map(each => (each.index, each.plan.distance)) == [(2, 2), (1, 6)]
  expect ranking.skipped == 3
}

test "the count may be 0, or more than there are candidates" {
  expect nearest(from_counts([2]), spikes([5, 4]), 0, line()).neighbors == []
  expect nearest(from_counts([2]), spikes([5, 4]), 1 << 50, line()).neighbors.size == 2
  expect nearest(from_counts([2]), [], 3, line()).neighbors == []
}

test "a search with no candidates isn't refused for a bad amount" {
  ranking = nearest(from_counts([2]), [], 3, line(), :exactly(-1))
  expect ranking.neighbors == [] and ranking.skipped == 0
}

test "mass moves from the query to the candidate" {
  ranking = nearest(from_counts([2]), spikes([1, -3]), 2, :custom(uphill_cost))
  expect ranking.neighbors.map(each => (each.index, each.plan.distance)) == [(1, 6), (0, 20)]
}

test "a bad candidate is reported, even if it would have been skipped" {
  candidates = spikes([0]) + [Histogram.of([(99, 3)])]
  expect nearest(from_counts([2]), candidates, each(0, 1), line()) fails CandidateError {
    index: 1,
    reason: :unequal_totals(2, 3),
  }

  expect nearest(
    from_counts([2]),
    spikes([0, 1, -99]),
    1,
    :custom(signed_gap),
  ) fails CandidateError { index: 2, reason: :negative_cost(-99) }
}

test "of several bad candidates, the first is reported, with its own reason" {
  (query, count) = (from_counts([2]), each(0, 1, 9))
  (good, heavy, behind) = (from_counts([2]), from_counts([3]), Histogram<Int>.of([(-7, 2)]))
  ground: Ground<Int> = :custom(signed_gap)
  expect nearest(query, [good, heavy, good, behind], count, ground) fails CandidateError {
    index: 1,
    reason: :unequal_totals(2, 3),
  }

  expect nearest(query, [good, behind, good, heavy], count, ground) fails CandidateError {
    index: 1,
    reason: :negative_cost(-7),
  }

  expect nearest(query, spikes([-1, -9, -5]), count, ground) fails CandidateError {
    index: 0,
    reason: :negative_cost(-1),
  }
}

test "a search gives what planning for every candidate would" (
  first: SmallPiles,
  rest: Collection,
  spare: SmallBin,
  count: SmallMass,
  salt: u8,
) {
  amounts: List<Amount> = [:all, :lighter, :exactly(salt % 13)]
  for amount in amounts {
    least_total = if amount is :lighter { 0 } else { 12 }
    all = ([first] + rest).map(
      piles => Histogram.of(topped_up(widened(piles), [(0, least_total)], spare))
    )
    (query, candidates) = (all[0], all[1..])
    for ground in grounds(salt) {
      planned = List.filled_by(candidates.size, index => Neighbor {
        index,
        plan: plan(query, candidates[index], ground, amount),
      })

      ranking = nearest(query, candidates, count, ground, amount)
      expect ranking.neighbors == planned.sorted_by(each => each.plan.distance).first_items(count)

      // A candidate is skipped exactly when its bound alone puts it behind every neighbor.
      expect ranking.skipped == planned.count(other => {
        bound = lower_bound(query, candidates[other.index], ground, amount)
        ranking.neighbors.all(each => (each.plan.distance, each.index) < (bound, other.index))
      })
    }
  }
}

// Here the totals aren't evened out and a cost may be negative, so most searches are refused.
test "a search is refused where planning for each candidate in turn would stop" (
  first: SmallPiles,
  rest: Collection,
  count: SmallMass,
  mass: SmallMass,
) {
  query = Histogram.of(widened(first))
  candidates = rest.map(piles => Histogram<Int>.of(widened(piles)))
  amount: Amount = each(:all, :lighter, :exactly(mass))
  ground: Ground<Int> = :custom(signed_gap)
  for index, candidate in candidates {
    _ = plan(query, candidate, ground, amount) catch reason {
      error = CandidateError { index, reason }
      expect nearest(query, candidates, count, ground, amount) fails error
      return
    }
  }

  expect nearest(query, candidates, count, ground, amount) succeeds
}

fn thousandths(value: F64) -> Int { (value * 1000.0).to_int() else panic("a bin is finite") }

test "bins that can't be scaled can still be planned, bounded and searched" {
  query = Histogram<F64>.of([(0.5, 1), (0.25, 2), (0.5, 1)])
  candidates = [Histogram<F64>.of([(2.0, 4)]), Histogram<F64>.of([(0.5, 4)])]
  ground: Ground<F64> = :line(thousandths)
  expect plan(query, candidates[1], ground).distance == 500
  expect lower_bound(query, candidates[1], ground) == 500
  expect nearest(query, candidates, 1, ground).neighbors.map(neighbor => neighbor.index) == [1]
}
