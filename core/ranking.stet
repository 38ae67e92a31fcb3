// Finds the nearest candidates, and solves as few of the others as their bounds allow.

import ./order { Ranked, all_precede, is_beyond, is_in_order, is_listed, is_within, precedes }
import ./shortlist { Shortlist }

// A candidate that hasn't been planned.
type Entry<Found: Ranked> { bound: Found.Distance, index: Size }

// Returns the first `count` candidates within the limit, by distance and then by index, and the
// number that it never planned. Each candidate has a bound, and `neighbor_at` plans one of them.
//
// It plans them in the order of their bounds, and only keeps the best `count` so far, since a plan
// can be far larger than its candidate. Once a bound is behind all of those, so is every later one.
pub fn rank<Found: Ranked>(
  bounds: [Found.Distance],
  count: Size,
  neighbor_at: fn(Size) -> Found,
  limit: Found.Distance? = none,
) -> (List<Found>, Size) {
  // This isn't a `proved require`, since every program that searches would have to prove it again.
  spec are_bounds_true = every index, bound in bounds {
    if neighbor_at(index) returns found { found.candidate() == index and bound <= found.distance() }
  }

  claim result.0.size <= count
  claim if limit is none { result.0.size == min(count, bounds.size) }
  claim every neighbor in result.0 { is_within(neighbor.distance(), limit) }
  claim if are_bounds_true { is_in_order(result.0) }
  claim every neighbor in result.0 {
    if are_bounds_true {
      neighbor.candidate() < bounds.size
        and if neighbor_at(neighbor.candidate()) returns found { identical(neighbor, found) }
    }
  }

  claim every index in 0..bounds.size {
    if are_bounds_true
        and not is_listed(result.0, index)
        and neighbor_at(index) returns found
        and is_within(found.distance(), limit) {
      result.0.size == count and all_precede(result.0, found.distance(), index)
    }
  }

  entries = List.filled_by(bounds.size, index => Entry<Found> { bound: bounds[index], index })
  var queue = Heap.of(entries, comes_first), best = Shortlist<Found>.new(count)
  while queue.peek() is some(next) {
    invariant is_heap(queue.items(), comes_first) and best.capacity == count
    invariant if limit is none { best.items().size == min(count, bounds.size - queue.size) }
    invariant queue.items().all_distinct(entry => entry.index)
    invariant every entry in queue.items() {
      entry.index < bounds.size and entry.bound == bounds[entry.index]
    }

    invariant every neighbor in best.items() { is_within(neighbor.distance(), limit) }

    // A plan stays with the candidate that it was made for, which is only planned once.
    invariant if are_bounds_true { best.items().all_distinct(neighbor => neighbor.candidate()) }
    invariant every neighbor in best.items() {
      if are_bounds_true {
        neighbor.candidate() < bounds.size
          and not is_waiting(queue.items(), neighbor.candidate())
          and if neighbor_at(neighbor.candidate()) returns found { identical(neighbor, found) }
      }
    }

    // A plan that was dropped is beyond the limit, or behind a full count of others.
    invariant every index in 0..bounds.size {
      if are_bounds_true
          and not is_waiting(queue.items(), index)
          and not is_listed(best.items(), index)
          and neighbor_at(index) returns found
          and is_within(found.distance(), limit) {
        best.excludes(found.distance(), index)
      }
    }

    Entry { bound, index } = next
    spec waiting = queue.items()
    proof heap_root_is_minimum(waiting, comes_first)
    if is_beyond(bound, limit) { break }
    if not best.has_room_for(bound, index) { break }

    queue.pop(comes_first)
    proof one_entry_less(waiting, queue.items())
    found = neighbor_at(index)
    if is_beyond(found.distance(), limit) { continue }
    best.offer(found)
  }

  (best.into_sorted(), queue.size)
}

fn comes_first<Found: Ranked>(a: Entry<Found>, b: Entry<Found>) -> Bool {
  precedes(a.bound, a.index, b.bound, b.index)
}

spec fn is_waiting<Found: Ranked>(entries: [Entry<Found>], index: Int) -> Bool {
  any entry in entries { entry.index == index }
}

proof fn one_entry_less<Found: Ranked>(before: [Entry<Found>], after: [Entry<Found>]) {
  require before.size > 0, is_permutation(after + [before[0]], before)
  require before.all_distinct(entry => entry.index)
  claim after.all_distinct(entry => entry.index)
  claim every index: Int {
    is_waiting(after, index) == (is_waiting(before, index) and index != before[0].index)
  }
}
