// Lemmas that lead from a histogram's listings to each bin's mass over all of them.

part of histogram

// The two lists name the same bins in the same order, and each listing is near its own share.
spec fn are_near_shares<Bin>(
  scaled: [(Bin, Int)],
  pairs: [(Bin, Int)],
  whole: Int,
  total: Int,
) -> Bool {
  scaled.size == pairs.size and every at, pair in pairs {
    identical(scaled[at].0, pair.0) and is_near_share(scaled[at].1, pair.1, whole, total)
  }
}

// Each running total of `scaled` is the rounded share of the same listings of `pairs`.
spec fn has_rounded_totals<Bin>(
  scaled: [(Bin, Int)],
  pairs: [(Bin, Int)],
  whole: Int,
  total: Int,
) -> Bool {
  scaled.size <= pairs.size and every n in 0..=scaled.size {
    is_rounded_share(scaled[..n].sum(pair => pair.1), pairs[..n].sum(pair => pair.1), whole, total)
  }
}

// If no bin is repeated, what holds of each listing holds of each bin.
proof fn near_by_bin<Bin: Key>(
  scaled: [(Bin, Int)],
  tally: [(Bin, Int)],
  whole: Int,
  total: Int,
  bin: Bin,
) {
  require whole > 0 and tally.all_distinct(pair => pair.0)
  require are_near_shares(scaled, tally, whole, total)
  claim is_near_share(mass_in(scaled, bin), mass_in(tally, bin), whole, total)

  listed_once(tally, bin)
  listed_once(scaled, bin)
}

// If no bin is repeated, a bin holds the mass of its one listing, or else nothing.
proof fn listed_once<Bin: Key>(pairs: [(Bin, Int)], bin: Bin) {
  require pairs.all_distinct(pair => pair.0)
  claim every pair in pairs {
    if pair.0 == bin { mass_in(pairs, bin) == pair.1 }
  }

  claim if pairs.all(pair => pair.0 != bin) { mass_in(pairs, bin) == 0 }

  if pairs.size > 0 { listed_once(pairs[..pairs.size - 1], bin) }
}

// A histogram and its pairs give a bin the same mass in their first `size` listings.
proof fn same_listings<Bin: Owned + Copy>(
  histogram: Histogram<Bin>,
  pairs: [(Bin, Int)],
  size: Int,
  bin: Bin,
) {
  require 0 <= size <= pairs.size and histogram.bins.size == pairs.size
  require every at, pair in pairs {
    identical(histogram.bins[at], pair.0) and histogram.masses[at] == pair.1
  }

  claim range_list(0, size)
      .sum(at => if identical(histogram.bins[at], bin) { histogram.masses[at] } else { 0 })
    == mass_in(pairs[..size], bin)

  if size > 0 { same_listings(histogram, pairs, size - 1, bin) }
}

// `divisor` stands for all of the masses: its part of a total is whole just when all of theirs are.
spec fn is_divisor_of(divisor: Int, masses: [Mass], whole: Int) -> Bool {
  divides(divisor, whole) and every total: Mass {
    divides(whole, divisor * total) == every mass in masses { divides(whole, mass * total) }
  }
}

proof fn one_more_mass(divisor: Int, masses: [Mass], at: Int, whole: Int) {
  require 0 <= at < masses.size, whole > 0, is_divisor_of(divisor, masses[..at], whole)
  require divisor <= Int.max_value(), masses[at] <= Int.max_value()

  spec next = divisor.gcd(masses[at])

  claim is_divisor_of(next, masses[..at + 1], whole)
  claim if masses[at] % divisor == 0 { next == divisor }

  prove every total: Mass {
    divides(whole, next * total)
      == (divides(whole, divisor * total) and divides(whole, masses[at] * total))
  } by {
    gcd_scales(divisor, masses[at], total, whole)
  }
}

proof fn dividing_first_is_exact(mass: Int, whole: Int, total: Int) {
  require 0 < whole <= Int.max_value(), 0 < total <= Int.max_value(), divides(whole, mass * total)

  spec common = total.gcd(whole)

  claim mass / (whole / common) * (total / common) * whole == mass * total

  multiple_is_divided(whole, mass, whole * mass)
  gcd_scales(total, whole, mass, whole)
  factor_cancels(common, whole / common, mass)
}

proof fn sums_in_proportion(scaled: [Mass], masses: [Mass], whole: Int, total: Int) {
  require scaled.size == masses.size
  require every at, mass in masses { scaled[at] * whole == mass * total }
  claim scaled.sum() * whole == masses.sum() * total

  last = masses.size - 1
  if last >= 0 {
    sums_in_proportion(scaled[..last], masses[..last], whole, total)
  }
}

// If each listing keeps its part of the total, then so does each bin.
pub proof fn same_part_by_bin<Bin: Owned + Copy>(
  scaled: Histogram<Bin>,
  original: Histogram<Bin>,
  bin: Bin,
) {
  require scaled.has_shape_of(original)
  claim scaled.mass_at(bin) * original.total == original.mass_at(bin) * scaled.total

  same_part_so_far(scaled, original, bin, scaled.bins.size)
}

proof fn same_part_so_far<Bin: Owned + Copy>(
  scaled: Histogram<Bin>,
  original: Histogram<Bin>,
  bin: Bin,
  size: Int,
) {
  require scaled.has_shape_of(original), 0 <= size <= scaled.bins.size
  claim range_list(0, size)
        .sum(at => if identical(scaled.bins[at], bin) { scaled.masses[at] } else { 0 })
      * original.total
    == range_list(0, size)
        .sum(at => if identical(original.bins[at], bin) { original.masses[at] } else { 0 })
      * scaled.total

  if size > 0 { same_part_so_far(scaled, original, bin, size - 1) }
}
