import earthmover {
  Amount, CandidateError, Ground, Histogram, Neighbor, circle, from_counts, line, lower_bound,
  nearest, plan,
}
import ./model { SmallBin, SmallMass, SmallPiles, erratic_cost, topped_up, widened }

fn spikes(bins: [Int]) -> List<Histogram<Int>> { bins.map(bin => Histogram.of([(bin, 2)])) }
fn signed_gap(from: Int, to: Int) -> Int { to - from }

test "neighbors come nearest first, ties go to the earlier one, and the rest are skipped" {
  ranking = nearest(from_counts([2]), spikes([50, 3, 1, -3, 90]), 2, line())
  expect ranking.neighbors.map(each => (each.index, each.plan.distance)) == [(2, 2), (1, 6)]
  expect ranking.skipped == 3
}

test "the count may be 0, or more than there are candidates" {
  expect nearest(from_counts([2]), spikes([5, 4]), 0, line()).neighbors == []
  expect nearest(from_counts([2]), spikes([5, 4]), 1 << 50, line()).neighbors.size == 2
  expect nearest(from_counts([2]), [], 3, line()).neighbors == []
}

test "a bad candidate is reported, even if it would have been skipped" {
  candidates = spikes([0]) + [Histogram.of([(99, 3)])]
  expect nearest(from_counts([2]), candidates, each(0, 1), line()) fails CandidateError {
    index: 1,
    reason: :unequal_totals(2, 3),
  }

  expect nearest(
    from_counts([2]),
    spikes([0, 1, -99]),
    1,
    :custom(signed_gap),
  ) fails CandidateError { index: 2, reason: :negative_cost(-99) }
}

type Collection = List<SmallPiles> where it.size <= 8

test "a search gives what planning for every candidate would" (
  first: SmallPiles,
  rest: Collection,
  spare: SmallBin,
  count: SmallMass,
  salt: u8,
) {
  grounds: List<Ground<Int>> = [line(), circle(1 + salt % 12), :custom(erratic_cost(_, _, salt))]
  amounts: List<Amount> = [:all, :lighter, :exactly(salt % 13)]
  for amount in amounts {
    least_total = if amount is :lighter { 0 } else { 12 }
    all = ([first] + rest).map(
      piles => Histogram.of(topped_up(widened(piles), [(0, least_total)], spare))
    )
    (query, candidates) = (all[0], all[1..])
    for ground in grounds {
      planned = List.filled_by(candidates.size, index => Neighbor {
        index,
        plan: plan(query, candidates[index], ground, amount),
      })

      expect nearest(query, candidates, count, ground, amount).neighbors
        == planned.sorted_by(each => each.plan.distance).first_items(count)
    }
  }
}

fn thousandths(value: F64) -> Int { (value * 1000.0).to_int() else panic("a bin is finite") }

test "bins that can't be scaled can still be planned, bounded and searched" {
  query = Histogram<F64>.of([(0.5, 1), (0.25, 2), (0.5, 1)])
  candidates = [Histogram<F64>.of([(2.0, 4)]), Histogram<F64>.of([(0.5, 4)])]
  ground: Ground<F64> = :line(thousandths)
  expect plan(query, candidates[1], ground).distance == 500
  expect lower_bound(query, candidates[1], ground) == 500
  expect nearest(query, candidates, 1, ground).neighbors.map(neighbor => neighbor.index) == [1]
}
