// Lemmas that lead from a histogram's listings to each bin's mass over all of them.

part of histogram

// If no bin is repeated, a bin holds the mass of its one listing, or else nothing.
proof fn listed_once<Bin: Key>(pairs: [(Bin, Int)], bin: Bin) {
  require pairs.all_distinct(pair => pair.0)
  claim every pair in pairs {
    if pair.0 == bin { mass_in(pairs, bin) == pair.1 }
  }

  claim if pairs.all(pair => pair.0 != bin) { mass_in(pairs, bin) == 0 }

  if pairs.size > 0 { listed_once(pairs[..pairs.size - 1], bin) }
}

// A histogram and its pairs give a bin the same mass in their first `size` listings.
proof fn same_listings<Bin: Owned + Copy>(
  histogram: Histogram<Bin>,
  pairs: [(Bin, Int)],
  size: Int,
  bin: Bin,
) {
  require 0 <= size <= pairs.size and histogram.bins.size == pairs.size
  require every at, pair in pairs {
    identical(histogram.bins[at], pair.0) and histogram.masses[at] == pair.1
  }

  claim range_list(0, size)
      .sum(at => if identical(histogram.bins[at], bin) { histogram.masses[at] } else { 0 })
    == mass_in(pairs[..size], bin)

  if size > 0 { same_listings(histogram, pairs, size - 1, bin) }
}

// If each listing keeps its part of the total, then so does each bin.
pub proof fn same_part_by_bin<Bin: Owned + Copy>(
  scaled: Histogram<Bin>,
  original: Histogram<Bin>,
  bin: Bin,
) {
  require scaled.has_shape_of(original)
  claim scaled.mass_at(bin) * original.total == original.mass_at(bin) * scaled.total

  same_part_so_far(scaled, original, bin, scaled.bins.size)
}

proof fn same_part_so_far<Bin: Owned + Copy>(
  scaled: Histogram<Bin>,
  original: Histogram<Bin>,
  bin: Bin,
  size: Int,
) {
  require scaled.has_shape_of(original), 0 <= size <= scaled.bins.size
  claim range_list(0, size)
        .sum(at => if identical(scaled.bins[at], bin) { scaled.masses[at] } else { 0 })
      * original.total
    == range_list(0, size)
        .sum(at => if identical(original.bins[at], bin) { original.masses[at] } else { 0 })
      * scaled.total

  if size > 0 { same_part_so_far(scaled, original, bin, size - 1) }
}
