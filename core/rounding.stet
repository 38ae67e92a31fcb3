// Scales a histogram to any total, by rounding.

part of histogram

// Returns nearly the same shape with another total, such as 100 for whole percentages. To compare
// histograms of different sizes, use `plan_by_shape` or `nearest_by_shape`, which round nothing.
//
// A bin's listings are added up, and that mass is rounded up or down from its exact share, so a
// very light bin may become empty. A bin has to be a Key, so that its repeats can be found quickly.
pub fn Histogram.scaled_and_rounded<Bin: Owned + Copy + Key>(self, total: Int) -> Histogram<Bin>
    fails HistogramError {
  require total >= 0
  claim if @total == 0 and total > 0 { fails :nothing_to_scale } else { succeeds }
  claim if succeeds { result.total == total }

  // Each bin's mass, over all of its listings, is less than 1 from its exact share.
  claim if succeeds and @total > 0 {
    every bin: Bin {
      is_near_share(result.mass_at(bin), @mass_at(bin), @total, total)
    }
  }

  // Each bin is listed once, in the order in which the bins first get mass.
  spec order = first_seen(@bins)
  claim if succeeds { result.bins.all_distinct(bin => bin) }
  claim if succeeds { result.bins == order.filter(bin => result.mass_at(bin) > 0) }

  // Each running total in that order is its exact share, rounded to the nearest and up at a half.
  claim if succeeds and @total > 0 {
    every n in 0..=order.size {
      is_rounded_share(
        order[..n].sum(bin => result.mass_at(bin)),
        order[..n].sum(bin => @mass_at(bin)),
        @total,
        total,
      )
    }
  }

  if @total == 0 and total > 0 { fail :nothing_to_scale }

  tally = @tally()
  pairs = rounded_shares(tally, total)
  prove every bin: Bin {
    if @total > 0 {
      is_near_share(mass_in(pairs, bin), mass_in(tally, bin), @total, total)
    }
  } by {
    near_by_bin(pairs, tally, @total, total, bin)
  }

  scaled = Histogram.of(pairs)
  prove pairs.map(pair => pair.0) == order
  prove every pair in pairs { scaled.mass_at(pair.0) == pair.1 } by { listed_once(pairs, pair.0) }
  prove every n in 0..=pairs.size {
    pairs[..n].filter(pair => pair.1 > 0).map(pair => pair.0)
      == order[..n].filter(bin => scaled.mass_at(bin) > 0)
  }

  prove every pair in tally { @mass_at(pair.0) == pair.1 } by { listed_once(tally, pair.0) }
  prove every n in 0..=order.size {
    order[..n].sum(bin => scaled.mass_at(bin)) == pairs[..n].sum(pair => pair.1)
      and order[..n].sum(bin => @mass_at(bin)) == tally[..n].sum(pair => pair.1)
  }

  scaled
}

// Shares `total` out in proportion to the masses. What's rounded off one share is carried to the
// next, so that none of it is lost.
fn rounded_shares<Bin: Owned + Copy>(tally: [(Bin, Int)], total: Int) -> List<(Bin, Int)> {
  require total >= 0, tally.all(pair => pair.1 > 0)
  claim are_near_shares(result, tally, tally.sum(pair => pair.1), total)
  claim result.all(pair => pair.1 >= 0)
  claim result.sum(pair => pair.1) == if tally.is_empty() { 0 } else { total }
  claim if not tally.is_empty() {
    has_rounded_totals(result, tally, tally.sum(pair => pair.1), total)
  }

  whole = tally.sum(pair => pair.1)
  var pairs = List<(Bin, Int)>(), carry: i128 = whole / 2
  for at, (bin, mass) in tally {
    invariant 0 <= carry < max(whole, 1) and pairs.all(pair => pair.1 >= 0)
    invariant pairs.sum(pair => pair.1) * whole + carry
      == tally[..at].sum(pair => pair.1) * total + whole / 2
    invariant if whole > 0 { has_rounded_totals(pairs, tally, whole, total) }

    share = i128(mass) * total + carry
    pairs.push((bin, Int(share / whole)))
    carry = share % whole
  }

  prove if whole > 0 { pairs.sum(pair => pair.1) == total }
  pairs
}

// Lists each bin once, with its summed mass, in the order in which the bins first get mass.
fn Histogram.tally<Bin: Owned + Copy + Key>(self) -> List<(Bin, Int)> {
  claim result.all_distinct(pair => pair.0)
  claim result.map(pair => pair.0) == first_seen(@bins)
  claim every bin: Bin { mass_in(result, bin) == @mass_at(bin) }
  claim result.all(pair => pair.1 > 0) and result.sum(pair => pair.1) == @total

  var sums = Map<Bin, Int>()
  for at, bin in @bins {
    invariant sums.entry_list().sum(entry => entry.value) == @masses[..at].sum()
    invariant sums.entry_list().map(entry => entry.key) == first_seen(@bins[..at])
    invariant every _, sum in sums { sum > 0 }
    invariant every other: Bin {
      sums.entry_list().sum(entry => if identical(entry.key, other) { entry.value } else { 0 })
        == range_list(0, at).sum(i => if identical(@bins[i], other) { @masses[i] } else { 0 })
    }

    sums.get_or_insert(bin, 0) += @masses[at]
  }

  sums.into_list()
}

// The bins without their repeats, each where it's first listed.
spec fn first_seen<Bin: Key>(bins: [Bin]) -> [Bin] {
  claim every bin: Bin { result.has(bin) == bins.has(bin) }

  last = bins.last() else return []
  earlier = bins[..bins.size - 1]
  if earlier.has(last) { first_seen(earlier) } else { first_seen(earlier) + [last] }
}

// `scaled` is less than 1 from the exact value of `mass * total / whole`.
spec fn is_near_share(scaled: Int, mass: Int, whole: Int, total: Int) -> Bool {
  -whole < scaled * whole - mass * total < whole
}

// `scaled` is the whole number nearest to `mass * total / whole`, or the larger if two are as near.
spec fn is_rounded_share(scaled: Int, mass: Int, whole: Int, total: Int) -> Bool {
  -whole < 2 * (scaled * whole - mass * total) <= whole
}

// The two lists name the same bins in the same order, and each listing is near its own share.
spec fn are_near_shares<Bin>(
  scaled: [(Bin, Int)],
  pairs: [(Bin, Int)],
  whole: Int,
  total: Int,
) -> Bool {
  scaled.size == pairs.size and every at, pair in pairs {
    identical(scaled[at].0, pair.0) and is_near_share(scaled[at].1, pair.1, whole, total)
  }
}

// Each running total of `scaled` is the rounded share of the same listings of `pairs`.
spec fn has_rounded_totals<Bin>(
  scaled: [(Bin, Int)],
  pairs: [(Bin, Int)],
  whole: Int,
  total: Int,
) -> Bool {
  scaled.size <= pairs.size and every n in 0..=scaled.size {
    is_rounded_share(scaled[..n].sum(pair => pair.1), pairs[..n].sum(pair => pair.1), whole, total)
  }
}

// If no bin is repeated, what holds of each listing holds of each bin.
proof fn near_by_bin<Bin: Key>(
  scaled: [(Bin, Int)],
  tally: [(Bin, Int)],
  whole: Int,
  total: Int,
  bin: Bin,
) {
  require whole > 0 and tally.all_distinct(pair => pair.0)
  require are_near_shares(scaled, tally, whole, total)
  claim is_near_share(mass_in(scaled, bin), mass_in(tally, bin), whole, total)

  listed_once(tally, bin)
  listed_once(scaled, bin)
}
