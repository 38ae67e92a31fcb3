import earthmover {
  Fraction, Ground, Histogram, ShapeCandidateError, ShapeNeighbor, ShapeRanking, circle,
  from_counts, line, lower_bound_by_shape, nearest_by_shape, plan_by_shape,
}
import ./costs { signed_gap, tenths, uphill_cost }
import ./helpers { Collection, grounds, large, most }
import ./model { SmallBin, SmallMass, SmallPiles, enlarged, topped_up, widened }

fn collection(counts: [List<Int>]) -> List<Histogram<Int>> { counts.map(each => from_counts(each)) }

// The neighbors' indexes and distances, and the number skipped.
fn summary(ranking: ShapeRanking<Int>) -> (List<Text>, Int) {
  (ranking.neighbors.map(each => "{each.index} at {each.plan.distance}"), ranking.skipped)
}

fn among_five(count: Size, limit: Fraction?) -> (List<Text>, Int) {
  candidates = collection([[0, 1], [3, 1], [1000, 1000], [1], [0, 0, 5]])
  summary(nearest_by_shape(from_counts([30, 10]), candidates, count, line(), limit: limit))
}

test "neighbors by shape come nearest first, and ties go to the earlier one" {
  expect among_five(9, none) == (["1 at 0", "2 at 1/4", "3 at 1/4", "0 at 3/4", "4 at 7/4"], 0)
  expect among_five(3, none) == (["1 at 0", "2 at 1/4", "3 at 1/4"], 2)
  expect among_five(0, none) == ([], 5)
}

test "a neighbor may be at the limit, and a bound beyond it skips its candidate" {
  expect among_five(5, Fraction(3, 4)) == (["1 at 0", "2 at 1/4", "3 at 1/4", "0 at 3/4"], 1)
  expect among_five(2, Fraction(3, 4)) == (["1 at 0", "2 at 1/4"], 3)
  expect among_five(5, Fraction(1, 5)) == (["1 at 0"], 4)
  expect among_five(5, Fraction(-1, 1)) == ([], 5)
}

test "a search by shape takes a circle, a share and a limit together" {
  query = Histogram<Int>.of([(23, 3), (1, 1)])
  candidates = [
    Histogram<Int>.of([(22, 9)]),
    Histogram<Int>.of([(0, 1), (12, 1)]),
    Histogram<Int>.of([(23, 5), (2, 5)]),
  ]

  (half, quarter) = (Fraction(1, 2), Fraction(1, 4))
  expect summary(nearest_by_shape(query, candidates, 3, circle(24), half, limit: half))
    == (["2 at 0", "0 at 1/2", "1 at 1/2"], 0)
  expect summary(nearest_by_shape(query, candidates, 3, circle(24), half, limit: quarter))
    == (["2 at 0"], 2)
}

test "by shape too, mass moves from the query to the candidate" {
  candidates = collection([[0, 1, 1], [9]])
  ranking = nearest_by_shape(from_counts([0, 4]), candidates, 2, :custom(uphill_cost))
  expect summary(ranking).0 == ["1 at 1", "0 at 5"]
}

test "any fraction can be a limit" {
  expect among_five(5, Fraction(i128.max_value(), each(1, most))) == among_five(5, none)
  expect among_five(5, Fraction(i128.min_value(), each(1, most))) == ([], 5)
}

test "a candidate that's planned and then found to be beyond the limit isn't skipped" {
  (query, candidates) = (from_counts([1, 0, 1]), collection([[0, 9]]))
  ranking = nearest_by_shape(query, candidates, 1, line(), limit: Fraction(9, 10))
  expect ranking.neighbors == [] and ranking.skipped == 0
}

test "distances that no float could tell apart are ranked and limited exactly" {
  query = from_counts([1])
  candidates = [most - 1, most - 2].map(mass => Histogram<Int>.of([(most - 1, 1), (most, mass)]))
  found = nearest_by_shape(query, candidates, 2, line()).neighbors
  expect found.map(each => (each.index, each.plan.distance)) == [
    (1, Fraction(i128(most) * (most - 1) - 1, most - 1)),
    (0, Fraction(i128(most) * most - 1, most)),
  ]

  limit = found[0].plan.distance
  expect nearest_by_shape(query, candidates, 2, line(), limit: limit).neighbors == found[..1]
}

test "a search by shape fails on the first bad candidate, whatever the count or the limit" {
  (query, count) = (from_counts([1, large - 1]), each(0, 1, 9))
  limit: Fraction? = each(none, Fraction(-1, 1))
  candidates = collection([[1], [0, 0], [1, large]])
  expect nearest_by_shape(
    query,
    candidates,
    count,
    line(),
    limit: limit,
  ) fails ShapeCandidateError { index: 1, reason: :empty_target }
  expect nearest_by_shape(
    query,
    candidates[2..],
    count,
    line(),
    limit: limit,
  ) fails ShapeCandidateError { index: 0, reason: :common_total_too_large }
}

test "a search by shape never fails without candidates" {
  ranking = nearest_by_shape(from_counts([]), [], 3, line(), Fraction(3, 2))
  expect ranking.neighbors == [] and ranking.skipped == 0
}

test "each candidate has its own common total with the query" {
  candidates = collection([[1, large - 1], [1, large]])
  ranking = nearest_by_shape(from_counts([5]), candidates, 2, line())
  expect ranking.neighbors.map(each => each.plan.common_total) == [large, large + 1]
}

test "float bins are searched by shape, and an empty one is never asked about" {
  query = Histogram<F64>.of([(0.5, 1), (F64.infinity(), 0), (1.5, 2)])
  candidates = [Histogram<F64>.of([(9.0, 4)]), Histogram<F64>.of([(1.5, 7)])]
  found = nearest_by_shape(query, candidates, 1, :line(tenths)).neighbors
  expect found.map(each => (each.index, each.plan.distance)) == [(1, Fraction(10, 3))]
}

// These fractions are small, so they can be ordered without the package's own `<`.
fn is_less(a: Fraction, b: Fraction) -> Bool {
  a.numerator * b.denominator < b.numerator * a.denominator
}

fn is_beyond(distance: Fraction, limit: Fraction?) -> Bool {
  limit is some(farthest) and is_less(farthest, distance)
}

test "a search by shape gives what planning, dropping and sorting would, at any size" (
  first: SmallPiles,
  rest: Collection,
  spare: SmallBin,
  count: SmallMass,
  choice: Int,
  salt: u8,
) {
  piles = ([first] + rest).map(each => topped_up(widened(each), [(0, 1)], spare))
  all = piles.map(each => Histogram<Int>.of(each))
  larger = piles.map(each => Histogram<Int>.of(enlarged(each, choice)))
  (query, candidates) = (all[0], all[1..])
  share = each(Fraction(1, 1), Fraction(salt % 7, 7))
  for ground in grounds(salt) {
    var planned = List.filled_by(candidates.size, index => ShapeNeighbor {
      index,
      plan: plan_by_shape(query, candidates[index], ground, share),
    })

    planned.sort_with((a, b) => is_less(a.plan.distance, b.plan.distance))
    var limits: List<Fraction?> = [none, Fraction(spare, 3)]
    for each in planned { limits.push(each.plan.distance) }
    for limit in limits {
      ranking = nearest_by_shape(query, candidates, count, ground, share, limit)
      within = planned.filter(each => not is_beyond(each.plan.distance, limit))
      expect ranking.neighbors == within.first_items(count)
      expect nearest_by_shape(larger[0], larger[1..], count, ground, share, limit) == ranking

      // A candidate is skipped exactly when its bound is beyond the limit, or behind a full count.
      expect ranking.skipped == planned.count(other => {
        bound = lower_bound_by_shape(query, candidates[other.index], ground, share)
        ahead = within.count(each => (each.plan.distance, each.index) < (bound, other.index))
        is_beyond(bound, limit) or ahead >= count
      })
    }
  }
}

test "a search by shape is refused where planning for each candidate in turn would stop" (
  first: SmallPiles,
  rest: Collection,
  count: SmallMass,
  halves: SmallMass,
) {
  (query, share) = (Histogram.of(widened(first)), Fraction(halves, 2))
  candidates = rest.map(piles => Histogram<Int>.of(widened(piles)))
  ground: Ground<Int> = :custom(signed_gap)
  for index, candidate in candidates {
    _ = plan_by_shape(query, candidate, ground, share) catch reason {
      error = ShapeCandidateError { index, reason }
      expect nearest_by_shape(query, candidates, count, ground, share) fails error
      return
    }
  }

  expect nearest_by_shape(query, candidates, count, ground, share) succeeds
}
