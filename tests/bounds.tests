import earthmover {
  Circumference, Ground, Histogram, Mass, circle, from_counts, line, lower_bound, plan,
}
import ./model { SmallBin, SmallPiles, erratic_cost, gap, topped_up, total, widened }

// A bound of 0 is always true and never useful, so these tests say where a bound has to be tight.
test "the bound sees a shift in either direction, even if every bin is shared" {
  (early, late) = (from_counts([9, 1, 1, 1]), from_counts([1, 1, 1, 9]))
  ground: Ground<Int> = each(line(), circle(100), :custom(gap))
  expect lower_bound(early, late, ground) == 24 and lower_bound(late, early, ground) == 24
}

test "the bound sees mass spread out to new bins" {
  (middle, ends) = (from_counts([0, 0, 2]), from_counts([1, 0, 0, 0, 1]))
  expect lower_bound(middle, ends, :custom(gap)) == 4
    and lower_bound(ends, middle, :custom(gap)) == 4
}

test "the bound for a partial match counts only the cheapest units" {
  (from, to) = (from_counts([2]), from_counts([0, 1, 0, 5, 0, 0, 9]))
  expect lower_bound(from, to, line(), :lighter) == 4
}

test "the bound holds for the largest masses and costs" {
  (low, high, mass) = (Int.min_value(), Int.max_value(), Int.max_value())
  from = Histogram<Int>.of([(low, mass - 1), (high, 1)])
  to = Histogram<Int>.of([(high, mass - 1), (low, 1)])
  required = each(mass, mass - 1)
  expect lower_bound(from, to, line(), :exactly(required))
    == plan(from, to, line(), :exactly(required)).distance
}

test "a bound is never negative or above the distance" (
  a: SmallPiles,
  b: SmallPiles,
  spare: SmallBin,
  salt: u8,
) {
  from = Histogram.of(topped_up(widened(a), widened(b), spare))
  to = Histogram.of(topped_up(widened(b), widened(a), spare))
  grounds: List<Ground<Int>> = [line(), circle(1 + salt % 12), :custom(erratic_cost(_, _, salt))]
  for ground in grounds {
    for required in 0..=from.total {
      expect 0
        <= lower_bound(from, to, ground, :exactly(required))
        <= plan(from, to, ground, :exactly(required)).distance
    }
  }
}

type AnyPiles = List<(Int, Mass)> where it.size <= 4

// Makes a histogram with the given total, which may be as large as an Int can be.
fn with_total(piles: AnyPiles, total: Int) -> Histogram<Int> {
  shrunk = piles.map(((bin, mass)) => (bin, mass / 5))
  Histogram.of(shrunk + [(0, 1)]).scaled_and_rounded(total)
}

test "no positions or masses make a plan or a bound overflow" (
  a: AnyPiles,
  b: AnyPiles,
  total: Mass,
  lap: Circumference,
) {
  (from, to) = (with_total(a, total), with_total(b, total))
  for ground in [line(), circle(lap)] {
    for required in [Int(total), total - 1, total / 2] {
      expect lower_bound(from, to, ground, :exactly(required))
        <= plan(from, to, ground, :exactly(required)).distance
    }
  }
}
