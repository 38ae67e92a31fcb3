// Turns a comparison by shape into one of whole masses, by scaling both sides to a common total.

import ./comparison { CompareError, Ground }
import ./divisors { common_multiples, divides, whole_at_multiples }
import ./fraction { Fraction }
import ./histogram { Histogram, Mass }

// If several of these apply, the first is reported.
pub type ShapeError =
  | share_out_of_range(Fraction)
  | empty_source
  | empty_target
  | common_total_too_large
  | negative_cost(Int)

ShapeError is Shown {
  fn text(self) -> Text {
    match self {
      :share_out_of_range(share) => "the share {share} isn't between 0 and 1"
      :empty_source => "the source is empty"
      :empty_target => "the target is empty"
      :common_total_too_large => "the common total is above {Int.max_value()}"
      :negative_cost(cost) => "{CompareError.negative_cost(cost)}"
    }
  }
}

// Returns both histograms scaled to their common total, and the share of that total.
pub fn in_common_units<Bin: Owned + Copy>(
  from: Histogram<Bin>,
  to: Histogram<Bin>,
  share: Fraction,
) -> (Histogram<Bin>, Histogram<Bin>, Int) fails ShapeError {
  claim fails == not can_scale(from, to, share)
  claim if fails reason { reason == first_fault(from, to, share) }
  claim if succeeds {
    is_common_total(result.0.total, from, to, share) and result.1.total == result.0.total
  }

  claim if succeeds { result.0.has_shape_of(from) and result.1.has_shape_of(to) }
  claim if succeeds {
    share.equals(result.2, result.0.total) and 0 <= result.2 <= result.0.total
  }

  if not (0 <= share.numerator <= share.denominator) { fail :share_out_of_range(share) }
  if from.total == 0 { fail :empty_source }
  if to.total == 0 { fail :empty_target }

  total = common_total(from, to, share) else fail :common_total_too_large
  mass = total / share.denominator * Int(share.numerator)
  (from.scaled_exactly(total), to.scaled_exactly(total), mass)
}

// Returns none if it doesn't fit in an Int.
fn common_total<Bin: Owned + Copy>(
  from: Histogram<Bin>,
  to: Histogram<Bin>,
  share: Fraction,
) -> Mass? {
  require from.total > 0, to.total > 0
  claim if result is some(total) {
    is_common_total(total, from, to, share) and divides(share.denominator, total)
  }

  claim if result is none {
    every total: Mass { not is_exact_at(total, from, to, share) }
  }

  prove every total: Mass {
    divides(share.denominator, share.numerator * total) == divides(share.denominator, total)
  } by {
    whole_at_multiples(share.numerator, share.denominator, total)
  }

  for_both = try least_common_multiple(from.least_total(), to.least_total())
  least_common_multiple(for_both, share.denominator)
}

fn least_common_multiple(a: Mass, b: Mass) -> Mass? {
  claim if result is some(least) { divides(a, least) and divides(b, least) }
  claim every total: Mass {
    (divides(a, total) and divides(b, total))
      == (result is some(least) and least <= total and divides(least, total))
  }

  prove every total: Mass {
    (divides(a, total) and divides(b, total))
      == (divides(a / a.gcd(b) * b, total) and a / a.gcd(b) * b <= total)
  } by {
    common_multiples(a, b, total)
  }

  Mass.of(try (a / a.gcd(b)).checked_mul(b))
}

// Passes on the refusal of a comparison in common units.
pub fn refusal(reason: CompareError) -> ShapeError {
  match reason {
    :negative_cost(cost) => :negative_cost(cost)
    :unequal_totals(_, _) | :amount_out_of_range(_, _) => panic("a share suits the common total")
  }
}

// The share of this total, and every listing's part of it, are whole numbers.
pub spec fn is_exact_at<Bin: Owned + Copy>(
  total: Int,
  from: Histogram<Bin>,
  to: Histogram<Bin>,
  share: Fraction,
) -> Bool {
  divides(share.denominator, share.numerator * total)
    and from.is_whole_at(total)
    and to.is_whole_at(total)
}

pub spec fn is_common_total<Bin: Owned + Copy>(
  total: Int,
  from: Histogram<Bin>,
  to: Histogram<Bin>,
  share: Fraction,
) -> Bool {
  total > 0 and is_exact_at(total, from, to, share) and every other: Mass {
    if is_exact_at(other, from, to, share) { total <= other }
  }
}

pub spec fn can_scale<Bin: Owned + Copy>(
  from: Histogram<Bin>,
  to: Histogram<Bin>,
  share: Fraction,
) -> Bool {
  0 <= share.numerator <= share.denominator
    and from.total > 0
    and to.total > 0
    and any total: Mass { is_exact_at(total, from, to, share) }
}

// Why the histograms can't be scaled, given that they can't.
pub spec fn first_fault<Bin: Owned + Copy>(
  from: Histogram<Bin>,
  to: Histogram<Bin>,
  share: Fraction,
) -> ShapeError {
  if share.numerator < 0 or share.numerator > share.denominator {
    return :share_out_of_range(share)
  }

  if from.total == 0 {
    :empty_source
  } else if to.total == 0 {
    :empty_target
  } else {
    :common_total_too_large
  }
}

pub spec fn can_compare_shapes<Bin: Owned + Copy>(
  from: Histogram<Bin>,
  to: Histogram<Bin>,
  ground: Ground<Bin>,
  share: Fraction,
) -> Bool {
  can_scale(from, to, share) and every a in from.bins {
    every b in to.bins { ground.cost(a, b) >= 0 }
  }
}

// The reason is the first fault that's there. A cost is only blamed if there's no other.
pub spec fn is_first_reason<Bin: Owned + Copy>(
  reason: ShapeError,
  from: Histogram<Bin>,
  to: Histogram<Bin>,
  ground: Ground<Bin>,
  share: Fraction,
) -> Bool {
  if not can_scale(from, to, share) { return reason == first_fault(from, to, share) }
  reason is :negative_cost(cost) and cost < 0 and any a in from.bins {
    any b in to.bins { ground.cost(a, b) == cost }
  }
}
