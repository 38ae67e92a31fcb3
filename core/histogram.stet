// Whole-number masses on bins of any type.

pub type Mass = Int where it >= 1

// Only the bins that hold something are kept, so empty ones cost no time in a comparison.
pub type Histogram<Bin: Owned + Copy> {
  pub readonly bins: List<Bin>,
  pub readonly masses: List<Mass>,
  pub readonly total: Int,
} where bins.size == masses.size and total >= 0
  claim @total == @masses.sum()

pub type HistogramError = negative_mass(Size) | total_too_large | nothing_to_scale

HistogramError is Shown {
  fn text(self) -> Text {
    match self {
      :negative_mass(index) => "the mass at index {index} is negative"
      :total_too_large => "the masses add up to more than {Int.max_value()}"
      :nothing_to_scale => "an empty histogram can't be scaled up"
    }
  }
}

// Makes a histogram from pairs of a bin and its mass, in any order. A bin that's listed twice holds
// both masses.
pub fn Histogram.of(pairs: [(Bin, Int)]) -> Histogram<Bin> fails HistogramError {
  claim fails == (pairs.any(pair => pair.1 < 0) or pairs.sum(pair => pair.1) > Int.max_value())
  claim if succeeds {
    identical(result.bins, pairs.filter(pair => pair.1 > 0).map(pair => pair.0))
      and result.masses == pairs.filter(pair => pair.1 > 0).map(pair => pair.1)
  }

  if pairs.find_where(pair => pair.1 < 0) is some(index) { fail :negative_mass(index) }

  filled = pairs.filter(pair => pair.1 > 0)
  total = Int.of(filled.sum(pair => i128(pair.1))) else fail :total_too_large
  Histogram { bins: filled.map(pair => pair.0), masses: filled.map(pair => Mass(pair.1)), total }
}

// Returns the same shape with another total, for comparing histograms of different sizes. Each mass
// is rounded up or down from its exact share, so a very light bin may become empty.
pub fn Histogram.scaled_and_rounded(self, total: Int) -> Histogram<Bin> fails HistogramError {
  require total >= 0
  claim fails == (@total == 0 and total > 0)
  claim if succeeds { result.total == total }

  // Each bin's mass, over all of its listings, is less than 1 from its exact share.
  claim if succeeds and @total > 0 {
    every bin: Bin {
      is_near_share(result.mass_at(bin), @mass_at(bin), @total, total)
    }
  }

  if @total == 0 and total > 0 { fail :nothing_to_scale }

  // What's rounded off one bin is carried to the next, so that none of it is lost.
  var pairs = List<(Bin, Int)>(), carry: i128 = @total / 2
  for at, mass in @masses {
    invariant 0 <= carry < max(@total, 1) and pairs.all(pair => pair.1 >= 0)
    invariant pairs.sum(pair => pair.1) * @total + carry == @masses[..at].sum() * total + @total / 2

    share = i128(mass) * total + carry
    pairs.push((@bins[at], Int(share / @total)))
    carry = share % @total
  }

  Histogram.of(pairs)
}

pub spec fn Histogram.mass_at(self, bin: Bin) -> Int {
  range_list(0, @bins.size).sum(at => if identical(@bins[at], bin) { @masses[at] } else { 0 })
}

// `scaled` is less than 1 from the exact value of `mass * total / whole`.
spec fn is_near_share(scaled: Int, mass: Int, whole: Int, total: Int) -> Bool {
  -whole < scaled * whole - mass * total < whole
}
