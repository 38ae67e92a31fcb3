// Scales a histogram without rounding, for a comparison by shape. Only some totals allow that.

part of histogram

// Returns the smallest positive total that the histogram can be scaled to without rounding a
// listing. The other such totals are its multiples.
internal fn Histogram.least_total(self) -> Mass {
  require @total > 0
  claim result <= @total
  claim every total: Mass { @is_whole_at(total) == divides(result, total) }

  var divisor = @total
  for at, mass in @masses {
    // The divisor's part of a total is whole just when those of the masses so far all are.
    invariant is_divisor_of(divisor, @masses[..at], @total)

    proof one_more_mass(divisor, @masses, at, @total)

    // These tests are much quicker than a gcd, and few masses get past them.
    if divisor > 1 and mass % divisor != 0 { divisor = divisor.gcd(mass) }
  }

  prove every total: Mass {
    divides(@total, divisor * total) == divides(@total / divisor, total)
  }

  @total / divisor
}

// Returns the same listings, each with exactly the same part of another total.
internal fn Histogram.scaled_exactly(self, total: Mass) -> Histogram<Bin> {
  require @total > 0
  proved require @is_whole_at(total)
  claim result.total == total and result.has_shape_of(self)

  // Dividing first keeps each mass within an Int.
  common = total.gcd(@total)
  (divisor, factor) = (@total / common, total / common)
  masses = @masses.map(mass => Mass(mass / divisor * factor))
  prove every at, mass in @masses { masses[at] * @total == mass * total } by {
    dividing_first_is_exact(mass, @total, total)
  }

  proof sums_in_proportion(masses, @masses, @total, total)
  Histogram { bins: @bins, masses, total }
}

// Every listing's part of this total is a whole number.
pub spec fn Histogram.is_whole_at(self, total: Int) -> Bool {
  every mass in @masses { divides(@total, mass * total) }
}

// The two have the same listings, and each is the same part of its histogram's total.
pub spec fn Histogram.has_shape_of(self, other: Histogram<Bin>) -> Bool {
  identical(@bins, other.bins)
    and every at, mass in @masses { mass * other.total == other.masses[at] * @total }
}

// `divisor` stands for all of the masses: its part of a total is whole just when all of theirs are.
spec fn is_divisor_of(divisor: Int, masses: [Mass], whole: Int) -> Bool {
  divides(divisor, whole) and every total: Mass {
    divides(whole, divisor * total) == every mass in masses { divides(whole, mass * total) }
  }
}

proof fn one_more_mass(divisor: Int, masses: [Mass], at: Int, whole: Int) {
  require 0 <= at < masses.size, whole > 0, is_divisor_of(divisor, masses[..at], whole)
  require divisor <= Int.max_value(), masses[at] <= Int.max_value()

  spec next = divisor.gcd(masses[at])

  claim is_divisor_of(next, masses[..at + 1], whole)
  claim if masses[at] % divisor == 0 { next == divisor }

  prove every total: Mass {
    divides(whole, next * total)
      == (divides(whole, divisor * total) and divides(whole, masses[at] * total))
  } by {
    gcd_scales(divisor, masses[at], total, whole)
  }
}

proof fn sums_in_proportion(scaled: [Mass], masses: [Mass], whole: Int, total: Int) {
  require scaled.size == masses.size
  require every at, mass in masses { scaled[at] * whole == mass * total }
  claim scaled.sum() * whole == masses.sum() * total

  last = masses.size - 1
  if last >= 0 {
    sums_in_proportion(scaled[..last], masses[..last], whole, total)
  }
}
