import earthmover { line, plan }

test "empty bins are left out, and the rest keep their order" {
  fruit = Histogram<Text>.of([("pear", 2), ("fig", 0), ("apple", 5)])
  expect fruit.bins == ["pear", "apple"] and fruit.masses == [2, 5] and fruit.total == 7
}

test "bins need no order and no hash" { expect Histogram<F64>.of([(0.5, 1), (0.25, 3)]).total == 4 }

test "a negative mass is refused, even if the total is positive" {
  expect Histogram<Int>.of([(0, 9), (1, 0), (2, -1)]) fails :negative_mass(2)
}

test "the first negative mass is reported, even if the total is too large as well" {
  most = Int.max_value()
  expect Histogram<Int>.of([(0, most), (1, most), (2, -1), (3, -9)]) fails :negative_mass(2)
}

test "the total may be any Int, and no more" {
  expect Histogram<Int>.of([(0, Int.max_value() - 1), (1, 1)]).total == Int.max_value()
  expect Histogram<Int>.of([(0, Int.max_value()), (1, 1)]) fails :total_too_large
}

test "scaling keeps the shape, and rounds to reach the exact total" {
  thirds = Histogram<Int>.of([(0, 7), (1, 7), (2, 7)])
  expect thirds.scaled_and_rounded(100).masses == [33, 34, 33]
  expect thirds.scaled_and_rounded(1).bins == [1]
  expect thirds.scaled_and_rounded(0).bins == []
  expect thirds.scaled_and_rounded(Int.max_value()).total == Int.max_value()
}

test "an empty histogram has no shape to scale" {
  expect Histogram<Int>.of([]).scaled_and_rounded(1) fails :nothing_to_scale
  expect Histogram<Int>.of([]).scaled_and_rounded(0).total == 0
}

test "each scaled mass is less than 1 from its exact share" (
  first: Mass,
  rest: List<u32>,
  total: Size,
) {
  masses = [first.ceil_div(2)].list() + rest.map(Int)
  original = Histogram<Int>.of(List.filled_by(masses.size, bin => (Int(bin), masses[bin])))
  scaled = original.scaled_and_rounded(total)
  for bin, mass in masses {
    rounded = if scaled.bins.find(bin) is some(at) { Int(scaled.masses[at]) } else { 0 }
    expect (i128(rounded) * original.total - i128(mass) * total).abs() < original.total
  }
}

// A bin's mass, over all of its listings.
fn Histogram.held_in<Bin: Owned + Copy + Equal>(self, bin: Bin) -> Int {
  var held = 0
  for at, listed in @bins {
    if listed == bin { held += @masses[at] }
  }

  held
}

// One unit for each of the bins in turn, and the same again until there are that many rounds.
fn in_turn(bins: [Int], rounds: Size) -> Histogram<Int> {
  Histogram.of(List.filled_by(bins.size * rounds, at => (bins[at % bins.size], 1)))
}

test "bins that are listed in turn keep their shares" {
  halves = in_turn([9, 17], 100).scaled_and_rounded(100)
  expect halves.held_in(9) == 50 and halves.held_in(17) == 50

  thirds = in_turn([0, 1, 2], 100).scaled_and_rounded(100)
  expect [0, 1, 2].map(bin => thirds.held_in(bin)) == [33, 34, 33]
}

test "observations that are scaled as they came are no distance from their tally" {
  tally = Histogram<Int>.of([(9, 50), (17, 50)])
  expect plan(in_turn([9, 17], 100).scaled_and_rounded(100), tally, line()).distance == 0
}

test "repeated bins needn't be numbers" {
  drinks = Histogram<Text>.of([("tea", 3), ("coffee", 1), ("tea", 3), ("coffee", 1)])
  scaled = drinks.scaled_and_rounded(4)
  expect scaled.held_in("tea") == 3 and scaled.held_in("coffee") == 1
}

test "bins are rounded in the order in which they first get mass" {
  listed = Histogram<Int>.of([(0, 0), (1, 1), (0, 1), (1, 1), (0, 1), (1, 1), (0, 1)])
  scaled = listed.scaled_and_rounded(3)
  expect scaled.held_in(1) == 2 and scaled.held_in(0) == 1
}

test "a scaled histogram lists each bin once, where it first gets mass" {
  listed = Histogram<Text>.of([
    ("fig", 0),
    ("pear", 1),
    ("kiwi", 1),
    ("apple", 4),
    ("fig", 8),
    ("pear", 6),
  ])
  expect listed.scaled_and_rounded(20).bins == ["pear", "kiwi", "apple", "fig"]
  expect listed.scaled_and_rounded(20).masses == [7, 1, 4, 8]

  // The kiwi's share is rounded away, and the rest keep their order.
  expect listed.scaled_and_rounded(5).bins == ["pear", "apple", "fig"]
}

test "repeated bins scale to their own total, and to nothing" {
  listed = Histogram<Int>.of([(5, 2), (6, 1), (5, 4)])
  same = listed.scaled_and_rounded(7)
  expect same.held_in(5) == 6 and same.held_in(6) == 1
  expect listed.scaled_and_rounded(0).bins == []
}

// With so few bins, most lists repeat some.
type FewBins = Int where 0 <= it <= 4
type AnyTotal = Int where it >= 0

test "however it's listed, a histogram scales as its tally does" (
  listings: List<(FewBins, u32)>,
  total: AnyTotal,
) {
  pairs = listings.map(((bin, mass)) => (Int(bin), Int(mass)))
  listed = Histogram<Int>.of(pairs)
  if listed.total == 0 { return }

  var order = List<Int>()
  for (bin, mass) in pairs {
    if mass > 0 { order.push_unique(bin) }
  }

  tally = Histogram<Int>.of(order.map(bin => (bin, listed.held_in(bin))))
  (scaled, scaled_tally) = (listed.scaled_and_rounded(total), tally.scaled_and_rounded(total))
  expect scaled.total == total
  expect scaled.bins == order.filter(bin => scaled.held_in(bin) > 0)
  expect scaled.masses == scaled_tally.masses
  for bin in 0..=4 {
    expect scaled.held_in(bin) == scaled_tally.held_in(bin)
    expect (i128(scaled.held_in(bin)) * listed.total - i128(listed.held_in(bin)) * total).abs()
      < listed.total
  }
}

test "without repeats, each running total is its exact share, rounded half up" (
  first: Mass,
  rest: List<u32>,
  total: Size,
) {
  // The bins count down, so that their order isn't the sorted one.
  masses = [first.ceil_div(2)].list() + rest.map(Int)
  original = Histogram<Int>.of(List.filled_by(masses.size, at => (-at, masses[at])))
  scaled = original.scaled_and_rounded(total)
  var running = 0
  for at in 0..masses.size {
    running += scaled.held_in(-at)
    expect running == masses[..=at].sum().mul_div(total, original.total, :half_up)
  }
}
