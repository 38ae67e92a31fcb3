// Checks that a search only keeps a few plans at a time.

import earthmover { Fraction, Histogram, from_counts, line, nearest, nearest_by_shape }
import unix

const most_bytes = 100_000_000

// The peak is the whole program's, so this is called after each search.
fn check(name: Str, found: Str, expected: Str) {
  if found != expected { panic("{name}: expected {expected}, but got {found}") }

  :ok(_, _, peak) = Process.resource_usage() else panic("the peak memory can't be read")
  if peak > most_bytes { panic("{name}: the peak was {peak / 1_000_000} MB") }
}

// Two bins that share the mass of a level query, and have its mean, so that no bound skips them.
// Each plan has a move for every bin of the query.
fn two_piles(inset: Int, size: Size) -> Histogram<Int> {
  Histogram.of([(inset, size / 2), (size - 1 - inset, size / 2)])
}

fn check_long_query() {
  query = from_counts(List.filled(100_000, 1))
  candidates = List.filled_by(500, inset => two_piles(inset, 100_000))
  plain =
    nearest(query, candidates, 1, line()).neighbors.map(each => (each.index, each.plan.distance))
  check("the nearest of 500", "{plain}", "[(499, 2450549000)]")

  by_shape = nearest_by_shape(query, candidates, 1, line()).neighbors
    .map(each => (each.index, each.plan.distance))
  check("the same by shape", "{by_shape}", "[(499, 2450549/100)]")

  repeated = List.filled_by(500, index => candidates[index % 5])
  tied = nearest(query, repeated, 3, line()).neighbors.map(each => (each.index, each.plan.distance))
  check("three that tie", "{tied}", "[(4, 2499550040), (9, 2499550040), (14, 2499550040)]")
}

fn main() { check_long_query() }
