// Whole-number masses on bins of any type.
//
// This file builds a histogram. rounding.stet and exact.stet have the two ways to scale one.

part exact, listings, rounding

import ./divisors { divides, dividing_first_is_exact, gcd_scales }

pub type Mass = Int where it >= 1

// Only the bins that hold something are kept, so empty ones cost no time in a comparison.
pub type Histogram<Bin: Owned + Copy> {
  pub readonly bins: List<Bin>,
  pub readonly masses: List<Mass>,
  pub readonly total: Int,
} where bins.size == masses.size and total >= 0
  claim @total == @masses.sum()

pub type HistogramError = negative_mass(Size) | total_too_large | nothing_to_scale

HistogramError is Shown {
  fn text(self) -> Text {
    match self {
      :negative_mass(index) => "the mass at index {index} is negative"
      :total_too_large => "the masses add up to more than {Int.max_value()}"
      :nothing_to_scale => "an empty histogram can't be scaled up"
    }
  }
}

// Makes a histogram from pairs of a bin and its mass, in any order. A bin that's listed twice holds
// both masses.
pub fn Histogram.of(pairs: [(Bin, Int)]) -> Histogram<Bin> fails HistogramError {
  claim fails == (pairs.any(pair => pair.1 < 0) or pairs.sum(pair => pair.1) > Int.max_value())
  claim if fails error {
    if pairs.find_where(pair => pair.1 < 0) is some(first) {
      error == :negative_mass(first)
    } else {
      error == :total_too_large
    }
  }

  claim if succeeds { result.total == pairs.sum(pair => pair.1) }
  claim if succeeds {
    identical(result.bins, pairs.filter(pair => pair.1 > 0).map(pair => pair.0))
      and result.masses == pairs.filter(pair => pair.1 > 0).map(pair => pair.1)
  }

  claim every bin: Bin {
    if succeeds { result.mass_at(bin) == mass_in(pairs, bin) }
  } by {
    spec filled = pairs.filter(pair => pair.1 > 0)
    same_listings(result, filled, filled.size, bin)
  }

  if pairs.find_where(pair => pair.1 < 0) is some(index) { fail :negative_mass(index) }

  filled = pairs.filter(pair => pair.1 > 0)
  total = Int.of(filled.sum(pair => i128(pair.1))) else fail :total_too_large
  Histogram { bins: filled.map(pair => pair.0), masses: filled.map(pair => Mass(pair.1)), total }
}

pub spec fn Histogram.mass_at(self, bin: Bin) -> Int {
  range_list(0, @bins.size).sum(at => if identical(@bins[at], bin) { @masses[at] } else { 0 })
}

// The same, for pairs of a bin and its mass.
spec fn mass_in<Bin>(pairs: [(Bin, Int)], bin: Bin) -> Int {
  pairs.sum(pair => if identical(pair.0, bin) { pair.1 } else { 0 })
}
