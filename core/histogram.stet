// Whole-number masses on bins of any type.

part listings

import ./divisors { divides, factor_cancels, gcd_scales, multiple_is_divided }

pub type Mass = Int where it >= 1

// Only the bins that hold something are kept, so empty ones cost no time in a comparison.
pub type Histogram<Bin: Owned + Copy> {
  pub readonly bins: List<Bin>,
  pub readonly masses: List<Mass>,
  pub readonly total: Int,
} where bins.size == masses.size and total >= 0
  claim @total == @masses.sum()

pub type HistogramError = negative_mass(Size) | total_too_large | nothing_to_scale

HistogramError is Shown {
  fn text(self) -> Text {
    match self {
      :negative_mass(index) => "the mass at index {index} is negative"
      :total_too_large => "the masses add up to more than {Int.max_value()}"
      :nothing_to_scale => "an empty histogram can't be scaled up"
    }
  }
}

// Makes a histogram from pairs of a bin and its mass, in any order. A bin that's listed twice holds
// both masses.
pub fn Histogram.of(pairs: [(Bin, Int)]) -> Histogram<Bin> fails HistogramError {
  claim fails == (pairs.any(pair => pair.1 < 0) or pairs.sum(pair => pair.1) > Int.max_value())
  claim if fails error {
    if pairs.find_where(pair => pair.1 < 0) is some(first) {
      error == :negative_mass(first)
    } else {
      error == :total_too_large
    }
  }

  claim if succeeds { result.total == pairs.sum(pair => pair.1) }
  claim if succeeds {
    identical(result.bins, pairs.filter(pair => pair.1 > 0).map(pair => pair.0))
      and result.masses == pairs.filter(pair => pair.1 > 0).map(pair => pair.1)
  }

  claim every bin: Bin {
    if succeeds { result.mass_at(bin) == mass_in(pairs, bin) }
  } by {
    spec filled = pairs.filter(pair => pair.1 > 0)
    same_listings(result, filled, filled.size, bin)
  }

  if pairs.find_where(pair => pair.1 < 0) is some(index) { fail :negative_mass(index) }

  filled = pairs.filter(pair => pair.1 > 0)
  total = Int.of(filled.sum(pair => i128(pair.1))) else fail :total_too_large
  Histogram { bins: filled.map(pair => pair.0), masses: filled.map(pair => Mass(pair.1)), total }
}

// Returns the same shape with another total, for comparing histograms of different sizes. A bin's
// listings are added up, and that mass is rounded up or down from its exact share, so a very light
// bin may become empty. A bin has to be a Key, so that its repeats can be found quickly.
pub fn Histogram.scaled_and_rounded<Bin: Owned + Copy + Key>(self, total: Int) -> Histogram<Bin>
    fails HistogramError {
  require total >= 0
  claim if @total == 0 and total > 0 { fails :nothing_to_scale } else { succeeds }
  claim if succeeds { result.total == total }

  // Each bin's mass, over all of its listings, is less than 1 from its exact share.
  claim if succeeds and @total > 0 {
    every bin: Bin {
      is_near_share(result.mass_at(bin), @mass_at(bin), @total, total)
    }
  }

  // Each bin is listed once, in the order in which the bins first get mass.
  spec order = first_seen(@bins)
  claim if succeeds { result.bins.all_distinct(bin => bin) }
  claim if succeeds { result.bins == order.filter(bin => result.mass_at(bin) > 0) }

  // Each running total in that order is its exact share, rounded to the nearest and up at a half.
  claim if succeeds and @total > 0 {
    every n in 0..=order.size {
      is_rounded_share(
        order[..n].sum(bin => result.mass_at(bin)),
        order[..n].sum(bin => @mass_at(bin)),
        @total,
        total,
      )
    }
  }

  if @total == 0 and total > 0 { fail :nothing_to_scale }

  tally = @tally()
  pairs = rounded_shares(tally, total)
  prove every bin: Bin {
    if @total > 0 {
      is_near_share(mass_in(pairs, bin), mass_in(tally, bin), @total, total)
    }
  } by {
    near_by_bin(pairs, tally, @total, total, bin)
  }

  scaled = Histogram.of(pairs)
  prove pairs.map(pair => pair.0) == order
  prove every pair in pairs { scaled.mass_at(pair.0) == pair.1 } by { listed_once(pairs, pair.0) }
  prove every n in 0..=pairs.size {
    pairs[..n].filter(pair => pair.1 > 0).map(pair => pair.0)
      == order[..n].filter(bin => scaled.mass_at(bin) > 0)
  }

  prove every pair in tally { @mass_at(pair.0) == pair.1 } by { listed_once(tally, pair.0) }
  prove every n in 0..=order.size {
    order[..n].sum(bin => scaled.mass_at(bin)) == pairs[..n].sum(pair => pair.1)
      and order[..n].sum(bin => @mass_at(bin)) == tally[..n].sum(pair => pair.1)
  }

  scaled
}

// Shares `total` out in proportion to the masses. What's rounded off one share is carried to the
// next, so that none of it is lost.
fn rounded_shares<Bin: Owned + Copy>(tally: [(Bin, Int)], total: Int) -> List<(Bin, Int)> {
  require total >= 0, tally.all(pair => pair.1 > 0)
  claim are_near_shares(result, tally, tally.sum(pair => pair.1), total)
  claim result.all(pair => pair.1 >= 0)
  claim result.sum(pair => pair.1) == if tally.is_empty() { 0 } else { total }
  claim if not tally.is_empty() {
    has_rounded_totals(result, tally, tally.sum(pair => pair.1), total)
  }

  whole = tally.sum(pair => pair.1)
  var pairs = List<(Bin, Int)>(), carry: i128 = whole / 2
  for at, (bin, mass) in tally {
    invariant 0 <= carry < max(whole, 1) and pairs.all(pair => pair.1 >= 0)
    invariant pairs.sum(pair => pair.1) * whole + carry
      == tally[..at].sum(pair => pair.1) * total + whole / 2
    invariant if whole > 0 { has_rounded_totals(pairs, tally, whole, total) }

    share = i128(mass) * total + carry
    pairs.push((bin, Int(share / whole)))
    carry = share % whole
  }

  prove if whole > 0 { pairs.sum(pair => pair.1) == total }
  pairs
}

// Lists each bin once, with its summed mass, in the order in which the bins first get mass.
fn Histogram.tally<Bin: Owned + Copy + Key>(self) -> List<(Bin, Int)> {
  claim result.all_distinct(pair => pair.0)
  claim result.map(pair => pair.0) == first_seen(@bins)
  claim every bin: Bin { mass_in(result, bin) == @mass_at(bin) }
  claim result.all(pair => pair.1 > 0) and result.sum(pair => pair.1) == @total

  var sums = Map<Bin, Int>()
  for at, bin in @bins {
    invariant sums.entry_list().sum(entry => entry.value) == @masses[..at].sum()
    invariant sums.entry_list().map(entry => entry.key) == first_seen(@bins[..at])
    invariant every _, sum in sums { sum > 0 }
    invariant every other: Bin {
      sums.entry_list().sum(entry => if identical(entry.key, other) { entry.value } else { 0 })
        == range_list(0, at).sum(i => if identical(@bins[i], other) { @masses[i] } else { 0 })
    }

    sums.get_or_insert(bin, 0) += @masses[at]
  }

  sums.into_list()
}

// Returns the smallest positive total that the histogram can be scaled to without rounding a
// listing. The other such totals are its multiples.
internal fn Histogram.least_total(self) -> Mass {
  require @total > 0
  claim result <= @total
  claim every total: Mass { @is_whole_at(total) == divides(result, total) }

  var divisor = @total
  for at, mass in @masses {
    // The divisor's part of a total is whole just when those of the masses so far all are.
    invariant is_divisor_of(divisor, @masses[..at], @total)

    proof one_more_mass(divisor, @masses, at, @total)

    // These tests are much quicker than a gcd, and few masses get past them.
    if divisor > 1 and mass % divisor != 0 { divisor = divisor.gcd(mass) }
  }

  prove every total: Mass {
    divides(@total, divisor * total) == divides(@total / divisor, total)
  } by {
    factor_cancels(divisor, @total / divisor, total)
  }

  @total / divisor
}

// Returns the same listings, each with exactly the same part of another total.
internal fn Histogram.scaled_exactly(self, total: Mass) -> Histogram<Bin> {
  require @total > 0
  proved require @is_whole_at(total)
  claim result.total == total and result.has_shape_of(self)

  // Dividing first keeps each mass within an Int.
  common = total.gcd(@total)
  (divisor, factor) = (@total / common, total / common)
  masses = @masses.map(mass => Mass(mass / divisor * factor))
  prove every at, mass in @masses { masses[at] * @total == mass * total } by {
    dividing_first_is_exact(mass, @total, total)
  }

  proof sums_in_proportion(masses, @masses, @total, total)
  Histogram { bins: @bins, masses, total }
}

// Every listing's part of this total is a whole number.
pub spec fn Histogram.is_whole_at(self, total: Int) -> Bool {
  every mass in @masses { divides(@total, mass * total) }
}

// The two have the same listings, and each is the same part of its histogram's total.
pub spec fn Histogram.has_shape_of(self, other: Histogram<Bin>) -> Bool {
  identical(@bins, other.bins)
    and every at, mass in @masses { mass * other.total == other.masses[at] * @total }
}

pub spec fn Histogram.mass_at(self, bin: Bin) -> Int {
  range_list(0, @bins.size).sum(at => if identical(@bins[at], bin) { @masses[at] } else { 0 })
}

// The same, for pairs of a bin and its mass.
spec fn mass_in<Bin>(pairs: [(Bin, Int)], bin: Bin) -> Int {
  pairs.sum(pair => if identical(pair.0, bin) { pair.1 } else { 0 })
}

// The bins without their repeats, each where it's first listed.
spec fn first_seen<Bin: Key>(bins: [Bin]) -> [Bin] {
  claim every bin: Bin { result.has(bin) == bins.has(bin) }

  last = bins.last() else return []
  earlier = bins[..bins.size - 1]
  if earlier.has(last) { first_seen(earlier) } else { first_seen(earlier) + [last] }
}

// `scaled` is less than 1 from the exact value of `mass * total / whole`.
spec fn is_near_share(scaled: Int, mass: Int, whole: Int, total: Int) -> Bool {
  -whole < scaled * whole - mass * total < whole
}

// `scaled` is the whole number nearest to `mass * total / whole`, or the larger if two are as near.
spec fn is_rounded_share(scaled: Int, mass: Int, whole: Int, total: Int) -> Bool {
  -whole < 2 * (scaled * whole - mass * total) <= whole
}
