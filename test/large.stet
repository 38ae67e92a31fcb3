// Runs large inputs whose answers are known.

import earthmover {
  Fraction, Histogram, circle, line, lower_bound_by_shape, nearest, nearest_by_shape, plan,
  plan_by_shape,
}
import /tests/costs { squared_gap }

// The same mass in each of `size` bins in a row.
fn block(start: Int, size: Size, mass: Int = 1) -> Histogram<Int> {
  Histogram.of(List.filled_by(size, at => (start + at, mass)))
}

fn check_fraction(name: Str, found: Fraction, expected: Str) {
  if "{found}" != expected {
    panic("{name} by shape: expected {expected}, but got {found}")
  }
}

fn check(name: Str, found: i128, expected: i128) {
  if found != expected { panic("{name}: expected {expected}, but got {found}") }
}

// Checks that each of the bins 0 to `size` - 1 holds `mass`, over all of its listings.
fn check_level(name: Str, histogram: Histogram<Int>, size: Size, mass: Int) {
  var held = List.filled(size, 0)
  for at, bin in histogram.bins { held[bin] += histogram.masses[at] }
  for found in held { check(name, found, mass) }
}

// Without the shortcut, the plans for a million bins would take hours.
fn check_shapes() {
  (long, shifted) = (block(0, 1_000_000, 7), block(3, 1_000_000, 300))
  check_fraction("line", plan_by_shape(long, shifted, line()).distance, "3")
  check_fraction("bound", lower_bound_by_shape(long, shifted, line()), "3")
  check_fraction("circle", plan_by_shape(long, shifted, circle(1_000_003)).distance, "9/1000000")

  partial = plan_by_shape(block(0, 1000, 7), block(500, 1000, 300), line(), Fraction(51, 100))
  check_fraction("partial", partial.distance, "51/10")

  candidates = List.filled_by(10_000, start => block(start, 256, 1 + start))
  ranking = nearest_by_shape(block(7000, 256), candidates, 10, line(), limit: Fraction(3, 2))
  for at, index in [7000, 6999, 7001] {
    check("search by shape", ranking.neighbors[at].index, index)
  }

  check("skipped by shape", ranking.skipped, 9997)
}

// Only the first unit is carried, to the far end.
fn check_in_place() {
  moves = plan(block(0, 1_000_000), block(1, 1_000_000), line()).moves
  check("moves in place", moves.size, 1_000_000)
  for at, move in moves {
    check("source in place", move.from, at)
    check("target in place", move.to, if at == 0 { 1_000_000 } else { at })
  }
}

fn main() {
  (long, shifted) = (block(0, 1_000_000), block(3, 1_000_000))
  check("line", plan(long, shifted, line()).distance, 3_000_000)

  // The first three units go backward, into the three bins that were empty.
  check("circle", plan(long, shifted, circle(1_000_003)).distance, 9)

  check("custom", plan(block(0, 1000), block(3, 1000), :custom(squared_gap)).distance, 9000)

  // 500 units stay where they are, and the other 10 go 501, 503 and so on up to 519.
  check("partial", plan(block(0, 1000), block(500, 1000), line(), :exactly(510)).distance, 5100)

  candidates = List.filled_by(100_000, start => block(start, 8))
  ranking = nearest(block(70_000, 8), candidates, 3, line())
  for at, index in [70_000, 69_999, 70_001] { check("search", ranking.neighbors[at].index, index) }
  check("skipped", ranking.skipped, 99_997)

  hours = Histogram<Int>.of(List.filled_by(24 * 50_000, at => (at % 24, 1)))
  check_level("scaled with repeats", hours.scaled_and_rounded(2400), 24, 100)
  check_level("scaled without repeats", long.scaled_and_rounded(3_000_000), 1_000_000, 3)

  check_shapes()
  check_in_place()
}
