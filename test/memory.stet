// Checks that a search only keeps a few plans at a time.

import earthmover { Fraction, Histogram, from_counts, line, nearest, nearest_by_shape }
import random
import unix

const most_bytes = 100_000_000

// The peak is the whole program's, so this is called after each search.
fn check(name: Str, found: Str, expected: Str) {
  if found != expected { panic("{name}: expected {expected}, but got {found}") }

  :ok(_, _, peak) = Process.resource_usage() else panic("the peak memory can't be read")
  if peak > most_bytes { panic("{name}: the peak was {peak / 1_000_000} MB") }
}

// Two bins that share the mass of a level query, and have its mean, so that no bound skips them.
// Each plan has a move for every bin of the query.
fn two_piles(inset: Int, size: Size) -> Histogram<Int> {
  Histogram.of([(inset, size / 2), (size - 1 - inset, size / 2)])
}

fn check_long_query() {
  query = from_counts(List.filled(100_000, 1))
  candidates = List.filled_by(500, inset => two_piles(inset, 100_000))
  plain =
    nearest(query, candidates, 1, line()).neighbors.map(each => (each.index, each.plan.distance))
  check("the nearest of 500", "{plain}", "[(499, 2450549000)]")

  by_shape = nearest_by_shape(query, candidates, 1, line()).neighbors
    .map(each => (each.index, each.plan.distance))
  check("the same by shape", "{by_shape}", "[(499, 2450549/100)]")

  repeated = List.filled_by(500, index => candidates[index % 5])
  tied = nearest(query, repeated, 3, line()).neighbors.map(each => (each.index, each.plan.distance))
  check("three that tie", "{tied}", "[(4, 2499550040), (9, 2499550040), (14, 2499550040)]")
}

// A search could hold on to the plans that were once among the best, those that never were, those
// that tie, or those beyond its limit. Any of those would go over the peak in one of these.
type Order = nearest_first | farthest_first | shuffled | all_tied
type Search = plain | by_shape | within_limit | beyond_limit

fn check_search(edit rng: random.Rng, order: Order, search: Search) {
  (size, count) = (20_000, 1 + rng.below(5))
  var insets = List.filled_by(250, at => Int(at))
  match order {
    :nearest_first => insets.reverse()
    :farthest_first => {}
    :shuffled => rng.shuffle(edit insets)
    :all_tied => insets.fill(0)
  }

  query = from_counts(List.filled(size, 1))
  candidates = insets.map(inset => two_piles(inset, size))

  // Every bound is 0, and every distance by shape is between 1 and the size.
  limit: Fraction? = match search {
    :plain | :by_shape => none
    :within_limit => Fraction(size, 1)
    :beyond_limit => Fraction(1, 1)
  }

  found = if search is :plain {
    nearest(query, candidates, count, line()).neighbors.map(each => each.index)
  } else {
    ranking = nearest_by_shape(query, candidates, count, line(), limit: limit)
    ranking.neighbors.map(each => each.index)
  }

  ranked = List.filled_by(insets.size, index => index).sorted_by(index => -insets[index])
  expected = ranked.first_items(if search is :beyond_limit { 0 } else { count })
  check("the {count} nearest ({search}, {order})", "{found}", "{expected}")
}

fn main() {
  var rng = random.new(1)
  for order in Order.all {
    for search in Search.all { check_search(edit rng, order, search) }
  }

  check_long_query()
}
