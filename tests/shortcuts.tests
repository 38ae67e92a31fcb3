import earthmover { Histogram, Move, circle, from_counts, line, plan }
import random
import ./costs { gap, gap_around, length }
import ./model { SmallBin, SmallPiles, is_honest, least_work, topped_up, total, widened }

// Spreads 200 units over bins between -`reach` and `reach`.
fn scattered(edit rng: random.Rng, reach: Int) -> Histogram<Int> {
  Histogram.of(List.filled_by(40, at => (rng.below(2 * reach + 1) - reach, 1 + at % 2 * 8)))
}

test "on a line, shifting everything costs the mass times the shift" {
  expect plan(from_counts([1, 2, 3, 0, 0]), from_counts([0, 0, 1, 2, 3]), line()).distance == 12
}

test "bins of any type can have positions" {
  from = Histogram<Text>.of([("banana", 1), ("fig", 1)])
  to = Histogram<Text>.of([("pear", 1), ("apricot", 1)])
  expect plan(from, to, :line(length)).moves == [
    Move { from: "banana", to: "apricot", mass: 1, work: 1 },
    Move { from: "fig", to: "pear", mass: 1, work: 1 },
  ]
}

test "the largest mass can cross the whole line" {
  (low, high, mass) = (Int.min_value(), Int.max_value(), Int.max_value())
  (left, right) = (Histogram<Int>.of([(low, mass)]), Histogram<Int>.of([(high, mass)]))
  length = i128(high) - low
  expect plan(left, right, line()).distance == length * mass
  expect plan(right, left, line(), :exactly(mass - 1)).distance == length * (mass - 1)
}

test "a plan on a line is honest and the cheapest" (a: SmallPiles, b: SmallPiles, spare: SmallBin) {
  from = topped_up(widened(a), widened(b), spare)
  to = topped_up(widened(b), widened(a), spare)
  for required in 0..=total(from) {
    found = plan(Histogram.of(from), Histogram.of(to), line(), :exactly(required))
    expect is_honest(found, from, to, required, gap)
    expect found.distance == least_work(from, to, required, gap)
  }
}

test "the line's shortcut agrees with the general solver" (seed: u64, reach: u8) {
  var rng = random.new(seed)
  (from, to) = (scattered(edit rng, reach), scattered(edit rng, reach))
  expect plan(from, to, line()).distance == plan(from, to, :custom(gap)).distance
}

test "on a circle, 23:00 is two hours from 01:00, on any day" {
  late = Histogram<Int>.of([(each(23, -1, 47), 3)])
  expect plan(late, Histogram.of([(1, 3)]), circle(24)).distance == 6
  expect plan(late, Histogram.of([(1, 3)]), circle(1)).distance == 0
}

test "the largest mass can cross the largest circle" {
  (lap, mass) = (Int.max_value(), Int.max_value())
  (from, to) = (Histogram<Int>.of([(lap - 1, mass)]), Histogram<Int>.of([(lap / 2, mass)]))
  expect plan(from, to, circle(lap)).distance == i128(lap / 2) * mass
}

type SmallLap = Int where 1 <= it <= 12

test "a plan on a circle is honest and the cheapest" (
  a: SmallPiles,
  b: SmallPiles,
  spare: SmallBin,
  lap: SmallLap,
) {
  from = topped_up(widened(a), widened(b), spare)
  to = topped_up(widened(b), widened(a), spare)
  cost = gap_around(_, _, lap)
  for required in 0..=total(from) {
    found = plan(Histogram.of(from), Histogram.of(to), circle(lap), :exactly(required))
    expect is_honest(found, from, to, required, cost)
    expect found.distance == least_work(from, to, required, cost)
  }
}

test "the circle's shortcut agrees with the general solver" (seed: u64, reach: u8) {
  var rng = random.new(seed)
  lap = 1 + rng.below(100)
  (from, to) = (scattered(edit rng, reach), scattered(edit rng, reach))
  expect plan(from, to, circle(lap)).distance
    == plan(from, to, :custom(gap_around(_, _, lap))).distance
}
