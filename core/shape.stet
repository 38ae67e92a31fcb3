// Turns a comparison by shape into one of whole masses, by scaling both sides to a common total.

import ./comparison { CompareError }
import ./fraction { Fraction }
import ./histogram { Histogram, Mass }

// If several of these apply, the first is reported.
pub type ShapeError =
  | share_out_of_range(Fraction)
  | empty_source
  | empty_target
  | common_total_too_large
  | negative_cost(Int)

ShapeError is Shown {
  fn text(self) -> Text {
    match self {
      :share_out_of_range(share) => "the share {share} isn't between 0 and 1"
      :empty_source => "the source is empty"
      :empty_target => "the target is empty"
      :common_total_too_large => "the common total is above {Int.max_value()}"
      :negative_cost(cost) => "{CompareError.negative_cost(cost)}"
    }
  }
}

// Returns both histograms scaled to their common total, and the share of that total.
pub fn in_common_units<Bin: Owned + Copy>(
  from: Histogram<Bin>,
  to: Histogram<Bin>,
  share: Fraction,
) -> (Histogram<Bin>, Histogram<Bin>, Int) fails ShapeError {
  if not (0 <= share.numerator <= share.denominator) { fail :share_out_of_range(share) }
  if from.total == 0 { fail :empty_source }
  if to.total == 0 { fail :empty_target }

  total = common_total(from, to, share) else fail :common_total_too_large
  mass = total / share.denominator * Int(share.numerator)
  (from.scaled_exactly(total), to.scaled_exactly(total), mass)
}

// Returns none if it doesn't fit in an Int.
fn common_total<Bin: Owned + Copy>(
  from: Histogram<Bin>,
  to: Histogram<Bin>,
  share: Fraction,
) -> Mass? {
  require from.total > 0, to.total > 0

  for_both = try least_common_multiple(from.least_total(), to.least_total())
  least_common_multiple(for_both, share.denominator)
}

fn least_common_multiple(a: Mass, b: Mass) -> Mass? { Mass.of(try (a / a.gcd(b)).checked_mul(b)) }

// Passes on the refusal of a comparison in common units.
pub fn refusal(reason: CompareError) -> ShapeError {
  match reason {
    :negative_cost(cost) => :negative_cost(cost)
    :unequal_totals(_, _) | :amount_out_of_range(_, _) => panic("a share suits the common total")
  }
}
