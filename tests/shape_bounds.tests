import earthmover {
  Fraction, Ground, Histogram, Mass, circle, from_counts, line, lower_bound_by_shape, plan_by_shape,
}
import ./helpers { good_and_bad_grounds, large, most }
import ./model { SmallPiles, widened }

test "a bound by shape on a line is exact if all of the mass moves one way" {
  expect lower_bound_by_shape(from_counts([30, 10]), from_counts([0, 0, 5]), line())
    == Fraction(7, 4)
  expect lower_bound_by_shape(from_counts([0, 1, 1]), from_counts([0, 9]), line()) == Fraction(1, 2)
}

test "a bound by shape is only refused for large totals if their common total is too large" {
  (from, to) = (from_counts([1, large - 1]), from_counts([1, large]))
  expect lower_bound_by_shape(from, to, line()) fails :common_total_too_large
  expect lower_bound_by_shape(from_counts([large]), from_counts([0, large + 1]), line())
    == Fraction(1, 1)
}

type AnySixths = Int where -1 <= it <= 7

test "a bound by shape is from 0 up to the distance, or is refused as its plan is" (
  a: SmallPiles,
  b: SmallPiles,
  sixths: AnySixths,
  salt: u8,
) {
  (from, to) = (Histogram.of(widened(a)), Histogram.of(widened(b)))
  share = Fraction(each(Int(sixths), 6), 6)
  ground = each(good_and_bad_grounds(salt))
  found = plan_by_shape(from, to, ground, share) catch reason {
    expect lower_bound_by_shape(from, to, ground, share) fails reason
    return
  }

  expect Fraction(0, 1) <= lower_bound_by_shape(from, to, ground, share) <= found.distance
}

test "the largest common total can cross the whole line" {
  from = Histogram<Int>.of([(Int.min_value(), 1), (Int.min_value(), most - 1)])
  (to, length) = (Histogram<Int>.of([(most, 2)]), Fraction(u64.max_value(), 1))
  expect plan_by_shape(from, to, line()).distance == length
  expect lower_bound_by_shape(from, to, line()) == length
}

// Each is a bin, and a number that picks how much of the remaining mass it gets.
type Cuts = List<(Int, Int)> where 1 <= it.size <= 5

fn cut_up(total: Int, cuts: Cuts) -> Histogram<Int> {
  var pairs = List<(Int, Int)>(), left = total
  for (bin, choice) in cuts[1..] {
    mass = choice.floor_mod(left)
    pairs.push((bin, mass))
    left -= mass
  }

  Histogram.of(pairs + [(cuts[0].0, left)])
}

fn huge_cost(from: Int, to: Int) -> Int { [0, 1, most - 1, most][(from ^ (to >> 1)) & 3] }

test "nothing overflows by shape, at the largest totals, positions and costs" (
  a: Cuts,
  b: Cuts,
  drawn: Mass,
  choice: Int,
) {
  total: Int = each(most, most - 1, drawn)
  (from, to) = (cut_up(total, a), cut_up(total, b))
  share = each(Fraction(1, 1), Fraction(total - 1, total), Fraction(choice.floor_mod(total), total))
  grounds: List<Ground<Int>> = [line(), circle(most), :custom(huge_cost)]
  for ground in grounds {
    found = plan_by_shape(from, to, ground, share)
    expect Fraction(found.moves.sum(move => i128(move.mass)), found.common_total) == share
    expect Fraction(found.moves.sum(move => move.work), found.common_total) == found.distance
    expect Fraction(0, 1) <= lower_bound_by_shape(from, to, ground, share) <= found.distance
  }
}
