// Rules of comparing by shape that aren't about a single call.

import ./core/divisors { divides, factor_cancels }
import ./core/shape { can_scale, in_common_units, is_exact_at }
import ./earthmover { Fraction, Ground, Histogram, Mass, plan_by_shape }

// The totals that README.md calls safe are never refused for their common total.
pub proof fn small_totals_are_safe(from: Histogram<Int>, to: Histogram<Int>, share: Fraction) {
  require from.total > 0, to.total > 0, 0 <= share.numerator <= share.denominator
  require from.total * to.total * share.denominator <= Int.max_value()
  claim can_scale(from, to, share)

  total = from.total * to.total * share.denominator

  // The product is always exact, so the common total can't be above it.
  prove total > 0 and is_exact_at(total, from, to, share)
}

// Histograms of the same shapes have the same plan, whatever their sizes.
pub proof fn size_never_matters(
  from: Histogram<Int>,
  to: Histogram<Int>,
  other_from: Histogram<Int>,
  other_to: Histogram<Int>,
  ground: Ground<Int>,
  share: Fraction,
) {
  require other_from.has_shape_of(from), other_to.has_shape_of(to)
  claim can_scale(from, to, share) == can_scale(other_from, other_to, share)
  claim if plan_by_shape(from, to, ground, share) returns found
      and plan_by_shape(other_from, other_to, ground, share) returns other {
    identical(found, other)
  }

  same_exact_totals(other_from, from)
  same_exact_totals(other_to, to)
  if in_common_units(from, to, share) returns units
      and in_common_units(other_from, other_to, share) returns others {
    prove is_exact_at(others.0.total, from, to, share)
      and is_exact_at(units.0.total, other_from, other_to, share)
    same_scaled(from, other_from, units.0, others.0)
    same_scaled(to, other_to, units.1, others.1)
    prove units.2 == others.2
  }
}

proof fn same_exact_totals(a: Histogram<Int>, b: Histogram<Int>) {
  require a.has_shape_of(b)
  claim (a.total == 0) == (b.total == 0)
  claim every total: Mass { a.is_whole_at(total) == b.is_whole_at(total) }

  prove every total: Mass {
    every at in 0..a.masses.size {
      divides(a.total, a.masses[at] * total) == divides(b.total, b.masses[at] * total)
    }
  } by {
    factor_cancels(b.total, a.total, a.masses[at] * total)
    factor_cancels(a.total, b.total, b.masses[at] * total)
  }
}

proof fn same_scaled(
  a: Histogram<Int>,
  b: Histogram<Int>,
  scaled_a: Histogram<Int>,
  scaled_b: Histogram<Int>,
) {
  require b.has_shape_of(a), scaled_a.has_shape_of(a), scaled_b.has_shape_of(b)
  require scaled_a.total == scaled_b.total, a.total > 0, b.total > 0
  claim identical(scaled_a, scaled_b)
}
