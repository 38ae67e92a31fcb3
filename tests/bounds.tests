import earthmover {
  Circumference, Ground, Histogram, Mass, circle, from_counts, line, lower_bound, plan,
}
import ./costs { gap }
import ./helpers { grounds }
import ./model { SmallBin, SmallMass, SmallPiles, is_honest, least_work, topped_up, total, widened }

// A bound of 0 is always true and never useful, so these tests say where a bound has to be tight.
test "the bound sees a shift in either direction, even if every bin is shared" {
  (early, late) = (from_counts([9, 1, 1, 1]), from_counts([1, 1, 1, 9]))
  ground: Ground<Int> = each(line(), circle(100), :custom(gap))
  expect lower_bound(early, late, ground) == 24 and lower_bound(late, early, ground) == 24
}

test "on a circle, the bound sees a shift anywhere around it" {
  start = each(0..100)
  (from, to) = (Histogram<Int>.of([(start, 3)]), Histogram<Int>.of([(start + 10, 3)]))
  expect lower_bound(from, to, circle(100)) == 30
}

test "the bound sees a light histogram shift within a heavy one" {
  (light, heavy) = (from_counts([9, 1, 1, 1]), from_counts([1, 1, 1, 90]))
  expect lower_bound(light, heavy, :custom(gap), :lighter) == 24
  expect lower_bound(heavy, light, :custom(gap), :lighter) == 24
}

test "the bound sees mass spread out to new bins" {
  (middle, ends) = (from_counts([0, 0, 2]), from_counts([1, 0, 0, 0, 1]))
  expect lower_bound(middle, ends, :custom(gap)) == 4
    and lower_bound(ends, middle, :custom(gap)) == 4
}

test "the bound for a partial match counts only the cheapest units" {
  (from, to) = (from_counts([2]), from_counts([0, 1, 0, 5, 0, 0, 9]))
  expect lower_bound(from, to, line(), :lighter) == 4
}

test "the bound holds for the largest masses and costs" {
  (low, high, mass) = (Int.min_value(), Int.max_value(), Int.max_value())
  from = Histogram<Int>.of([(low, mass - 1), (high, 1)])
  to = Histogram<Int>.of([(high, mass - 1), (low, 1)])
  required = each(mass, mass - 1)
  expect lower_bound(from, to, line(), :exactly(required))
    == plan(from, to, line(), :exactly(required)).distance
}

test "a bound is never negative or above the distance" (
  a: SmallPiles,
  b: SmallPiles,
  spare: SmallBin,
  salt: u8,
) {
  from = Histogram.of(topped_up(widened(a), widened(b), spare))
  to = Histogram.of(topped_up(widened(b), widened(a), spare))
  for ground in grounds(salt) {
    for required in 0..=from.total {
      expect 0
        <= lower_bound(from, to, ground, :exactly(required))
        <= plan(from, to, ground, :exactly(required)).distance
    }
  }
}

type AnyPiles = List<(Int, Mass)> where it.size <= 4

// Makes a histogram with the given total, which may be as large as an Int can be.
fn with_total(piles: AnyPiles, total: Int) -> Histogram<Int> {
  shrunk = piles.map(((bin, mass)) => (bin, mass / 5))
  Histogram.of(shrunk + [(0, 1)]).scaled_and_rounded(total)
}

test "no positions or masses make a plan or a bound overflow" (
  a: AnyPiles,
  b: AnyPiles,
  total: Mass,
  lap: Circumference,
) {
  (from, to) = (with_total(a, total), with_total(b, total))
  for ground in [line(), circle(lap)] {
    for required in [Int(total), total - 1, total / 2] {
      expect lower_bound(from, to, ground, :exactly(required))
        <= plan(from, to, ground, :exactly(required)).distance
    }
  }
}

// Drawn numbers tend to be small, so counting from the top too makes huge ones as common.
type Extreme = from_bottom(Offset) | from_top(Offset)
type Offset = Int where it >= 0

fn Extreme.value(self) -> Int {
  match self {
    :from_bottom(offset) => offset
    :from_top(offset) => Int.max_value() - offset
  }
}

// Any cost at all between the bins 0 to 3.
type Fares = [Extreme; 16]

fn fare(from: Int, to: Int, fares: Fares) -> Int { fares[4 * from + to].value() }

fn in_bins(masses: [Int]) -> List<(Int, Int)> {
  List.filled_by(masses.size, bin => (Int(bin), masses[bin]))
}

// Gives each of four bins as much of its mass as still fits in an Int.
fn fitted(masses: [Extreme; 4]) -> List<(Int, Int)> {
  var fitting = List<Int>()
  for mass in masses {
    fitting.push(min(mass.value(), Int.max_value() - fitting.sum()))
  }

  in_bins(fitting)
}

test "no custom costs or masses make a plan or a bound overflow" (
  a: [Extreme; 4],
  b: [Extreme; 4],
  fares: Fares,
) {
  (from, to) = (fitted(a), fitted(b))
  cost = fare(_, _, fares)
  most = min(total(from), total(to))
  for required in [most, max(most - 1, 0), most / 2, min(most, 1)] {
    found = plan(Histogram.of(from), Histogram.of(to), :custom(cost), :exactly(required))
    bound = lower_bound(Histogram.of(from), Histogram.of(to), :custom(cost), :exactly(required))
    expect is_honest(found, from, to, required, cost)
    expect 0 <= bound <= found.distance
  }
}

// Multiplying every mass multiplies the distance, so the exhaustive search can judge huge masses.
test "the distance is exact at the largest masses and custom costs" (
  a: [SmallMass; 4],
  b: [SmallMass; 4],
  fares: Fares,
) {
  (from, to) = (in_bins(a.map(Int)), in_bins(b.map(Int)))
  factor = Int.max_value() / max(max(total(from), total(to)), 1)
  huge_from = Histogram<Int>.of(from.map(((bin, mass)) => (bin, mass * factor)))
  huge_to = Histogram<Int>.of(to.map(((bin, mass)) => (bin, mass * factor)))
  cost = fare(_, _, fares)
  for required in 0..=min(total(from), total(to)) {
    distance = least_work(from, to, required, cost) * factor
    expect plan(huge_from, huge_to, :custom(cost), :exactly(required * factor)).distance == distance
    expect 0
      <= lower_bound(huge_from, huge_to, :custom(cost), :exactly(required * factor))
      <= distance
  }
}

fn toll(from: Int, to: Int) -> Int {
  if from == to { 0 } else { Int.max_value() }
}

test "the bound is tight for the largest mass at the largest custom cost" {
  most = Int.max_value()
  (from, to) = (from_counts([most - 1, 1]), from_counts([1, most - 1]))
  expect lower_bound(from, to, :custom(toll)) == i128(most - 2) * most
  expect lower_bound(from, to, :custom(toll), :exactly(most - 1)) == i128(most - 3) * most
  expect lower_bound(from_counts([most]), from_counts([0, most]), :custom(toll))
    == i128(most) * most
}
