import earthmover {
  Fraction, Ground, Histogram, Move, Plan, ShapeError, circle, from_counts, line, plan_by_shape,
}
import ./costs { signed_gap, squared_gap, tenths }
import ./helpers { good_and_bad_grounds, grounds_with_costs, large, most }
import ./model {
  SmallBin, SmallPiles, common_total, enlarged, is_honest, least_work, scaled_to, total, widened,
}

test "histograms of any sizes are planned at their smallest common total" {
  found = plan_by_shape(from_counts([1, 1]), from_counts([1, 1, 1]), :custom(squared_gap))
  expect found.common_total == 6 and found.distance == Fraction(1, 2)
  expect found.moves.map(move => (move.mass, move.from, move.to))
    == [(2, 0, 0), (1, 0, 1), (1, 1, 1), (2, 1, 2)]
  expect plan_by_shape(from_counts([500, 500]), from_counts([7, 7, 7]), :custom(squared_gap))
    == found
}

test "moves by shape go around a circle, in the order of their listings" {
  (from, to) = (Histogram<Int>.of([(23, 2)]), Histogram<Int>.of([(1, 3), (22, 1)]))
  found = plan_by_shape(from, to, circle(24))
  expect found.common_total == 4 and "{found.distance}" == "7/4"
  expect found.moves
    == [Move { from: 23, to: 1, mass: 3, work: 6 }, Move { from: 23, to: 22, mass: 1, work: 1 }]
}

fn with_outlier(share: Fraction) -> (Fraction, Int, List<Int>) {
  (from, to) = (Histogram<Int>.of([(0, 19), (1000, 1)]), from_counts([0, 7]))
  found = plan_by_shape(from, to, line(), share)
  (found.distance, found.common_total, found.moves.map(move => Int(move.mass)))
}

test "a share leaves the outliers behind, and the distance isn't divided by it" {
  expect with_outlier(Fraction(1, 1)) == (Fraction(509, 10), 20, [19, 1])
  expect with_outlier(Fraction(95, 100)) == (Fraction(19, 20), 20, [19])
  expect with_outlier(Fraction(2, 3)) == (Fraction(2, 3), 60, [40])
  expect with_outlier(Fraction(0, 1)) == (Fraction(0, 1), 20, [])
}

test "float bins are planned by shape, and each listing gets its own moves" {
  (from, to) = (Histogram<F64>.of([(0.5, 1), (0.5, 1), (1.5, 2)]), Histogram<F64>.of([(1.0, 3)]))
  found = plan_by_shape(from, to, :line(tenths))
  expect found.common_total == 4 and "{found.distance}" == "5"
  expect found.moves.map(move => move.mass) == [1, 1, 2]
}

test "splitting a bin into two listings can raise the common total, but not the distance" {
  whole = plan_by_shape(from_counts([2, 2]), from_counts([0, 5]), line())
  expect whole.distance == Fraction(1, 2) and whole.common_total == 2

  split = plan_by_shape(Histogram<Int>.of([(0, 1), (1, 2), (0, 1)]), from_counts([0, 5]), line())
  expect split.distance == Fraction(1, 2) and split.common_total == 4
  expect split.moves.map(move => (move.mass, move.from, move.to))
    == [(1, 0, 1), (2, 1, 1), (1, 0, 1)]
}

test "large totals are only refused if their common total is too large" {
  (from, to) = (from_counts([1, large - 1]), from_counts([1, large]))
  expect plan_by_shape(from, to, line(), Fraction(each(0, 1), 1)) fails :common_total_too_large

  found = plan_by_shape(from_counts([large]), from_counts([0, large + 1]), line())
  expect found.common_total == 1 and found.distance == Fraction(1, 1)
}

test "the share counts toward the common total, which may be the largest Int and no more" {
  (one, halves) = (from_counts([1]), from_counts([1, 1]))
  expect plan_by_shape(one, one, line(), Fraction(1, most)).common_total == most
  expect plan_by_shape(one, halves, line(), Fraction(1, most / 2)).common_total == most - 1
  expect plan_by_shape(one, halves, line(), Fraction(1, most / 2 + 2)) fails :common_total_too_large
}

test "a refusal by shape names the first fault that applies" {
  (empty, from, to) = (from_counts([0]), from_counts([1, large - 1]), from_counts([1, large]))
  ground: Ground<Int> = :custom(signed_gap)
  share = each(Fraction(3, 2), Fraction(-1, most), Fraction(i128.max_value(), 1))
  bad_share = ShapeError.share_out_of_range(share)
  expect plan_by_shape(empty, empty, ground, share) fails bad_share
  expect plan_by_shape(empty, empty, ground) fails :empty_source
  expect plan_by_shape(from, empty, ground, Fraction(1, most)) fails :empty_target
  expect plan_by_shape(from, to, ground) fails :common_total_too_large
  expect plan_by_shape(from, from, ground, Fraction(each(0, 1), 1)) fails :negative_cost(-1)
}

// The exhaustive search moves one unit at a time, so it needs a small common total.
type Light = Int where 0 <= it <= 2
type LightPiles = List<(SmallBin, Light)> where it.size <= 3
type Sixths = Int where 0 <= it <= 6

test "a plan by shape is honest and the cheapest, at the smallest total that's exact" (
  a: LightPiles,
  b: LightPiles,
  sixths: Sixths,
  salt: u8,
) {
  from = a.map(((bin, mass)) => (Int(bin), Int(mass)))
  to = b.map(((bin, mass)) => (Int(bin), Int(mass)))
  if total(from) == 0 or total(to) == 0 { return }

  common = common_total(from, to, sixths, 6)
  (source, target, required) = (scaled_to(from, common), scaled_to(to, common), common * sixths / 6)
  for (ground, cost) in grounds_with_costs(salt) {
    found = plan_by_shape(Histogram.of(from), Histogram.of(to), ground, Fraction(sixths, 6))
    work = least_work(source, target, required, cost)
    expect found.common_total == common
    expect found.distance.numerator * common == work * found.distance.denominator
    expect is_honest(Plan { distance: work, moves: found.moves }, source, target, required, cost)
  }
}

test "size changes no plan or refusal by shape" (
  a: SmallPiles,
  b: SmallPiles,
  choices: (Int, Int),
  sixths: Sixths,
  salt: u8,
) {
  (from, to) = (Histogram.of(widened(a)), Histogram.of(widened(b)))
  big_from = Histogram.of(enlarged(widened(a), choices.0))
  big_to = Histogram.of(enlarged(widened(b), choices.1))
  share = Fraction(sixths, 6)
  ground = each(good_and_bad_grounds(salt))
  found = plan_by_shape(from, to, ground, share) catch reason {
    expect plan_by_shape(big_from, big_to, ground, share) fails reason
    return
  }

  expect plan_by_shape(big_from, big_to, ground, share) == found
}
