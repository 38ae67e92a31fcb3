// Checks that plans which need the simplex method take about as long as README.md says.

import earthmover { Amount, Ground, Histogram, from_counts, plan }
import random

// The slowest of these plans takes under half of this.
const most_sorts = 40

// Machines differ, so the unit of time is a sort of a million numbers, which is timed afresh.
fn sorts_to_plan(
  from: Histogram<Int>,
  to: Histogram<Int>,
  ground: Ground<Int>,
  amount: Amount,
) -> F64 {
  var rng = random.new(1)
  var numbers = List.filled_by(1_000_000, _ => rng.next())
  start = Clock.monotonic()
  numbers.sort_with((a, b) => a < b)
  sorted = Clock.monotonic()
  _ = plan(from, to, ground, amount)
  (Clock.monotonic() - sorted).float_seconds() / (sorted - start).float_seconds()
}

// A slow plan is timed once more, in case the machine was busy.
fn is_quick(
  name: Str,
  from: Histogram<Int>,
  to: Histogram<Int>,
  ground: Ground<Int>,
  amount: Amount,
) -> Bool {
  for _ in 0..2 {
    sorts = sorts_to_plan(from, to, ground, amount)
    if sorts <= F64(most_sorts) { return true }
    Log.line("{name}: took as long as {sorts.to_fixed(0)} sorts, and may take {most_sorts}")
  }

  false
}

fn squared_gap(from: Int, to: Int) -> Int { (from - to) * (from - to) }

fn bell(bin: Int, center: Int, width: Int) -> Int {
  x = F64(bin - center) / F64(width)
  1 + (1_000_000.0 * (-x * x).exp()).to_int_clamped(0, 1_000_000)
}

const total = 1_000_000_000

fn are_bell_curves_quick() -> Bool {
  wide = from_counts(List.filled_by(1000, bin => bell(bin, 500, 333))).scaled_and_rounded(total)
  narrow = from_counts(List.filled_by(1000, bin => bell(bin, 500, 83))).scaled_and_rounded(total)
  is_quick(
    "95% of a wide bell onto a narrow one",
    wide,
    narrow,
    :custom(squared_gap),
    :exactly(total / 20 * 19),
  )
}

// The hours are listed as they were observed, one unit each.
fn are_observations_quick() -> Bool {
  var rng = random.new(1)
  observed = Histogram<Int>.of(List.filled_by(30_000, _ => (rng.below(24), 1)))
  tally = from_counts(List.filled_by(24, hour => 1 + hour * 110))
  is_quick("30,000 observations onto a tally", observed, tally, :custom(squared_gap), :lighter)
}

fn main() -> u8 {
  verdicts = [are_bell_curves_quick(), are_observations_quick()]
  if verdicts.has(false) { 1 } else { 0 }
}
