// Finds the nearest candidates, and solves as few of the others as their bounds allow.

import ./fraction { Fraction }
import ./plans { Plan, ShapePlan }

// A candidate, by its index in the collection, and the plan that moves the query onto it.
pub data Neighbor<Bin> { index: Size, plan: Plan<Bin> }

// The neighbors, nearest first, and the number of candidates that a bound alone ruled out.
pub data Ranking<Bin> { neighbors: List<Neighbor<Bin>>, skipped: Size }

// The same two, for a search by shape.
pub data ShapeNeighbor<Bin> { index: Size, plan: ShapePlan<Bin> }
pub data ShapeRanking<Bin> { neighbors: List<ShapeNeighbor<Bin>>, skipped: Size }

// A neighbor of any kind, whose distance may be a whole number or a fraction.
pub trait Ranked: Owned + Copy {
  type Distance: Ordered + Plain
  candidate(self) -> Size
  distance(self) -> Self.Distance
}

// The searches' claims read a neighbor through these, so each one claims which field it gives.
pub Neighbor<Bin: Owned + Copy> is Ranked {
  fn candidate(self) -> Size {
    claim result == @index

    @index
  }

  fn distance(self) -> i128 {
    claim result == @plan.distance

    @plan.distance
  }
}

pub ShapeNeighbor<Bin: Owned + Copy> is Ranked {
  fn candidate(self) -> Size {
    claim result == @index

    @index
  }

  fn distance(self) -> Fraction {
    claim result == @plan.distance

    @plan.distance
  }
}

// A candidate's key is its lower bound until it has been planned, and then its distance.
type Entry<Found: Ranked> { key: Found.Distance, index: Size, planned: Found? = none }

// Returns the first `count` candidates within the limit, by distance and then by index, and the
// number that it never planned. Each candidate has a bound, and `neighbor_at` plans one of them.
//
// It always works on the entry with the least key. If that's a distance, then every other candidate
// is at least as far, solved or not, so it's the next neighbor.
pub fn rank<Found: Ranked>(
  bounds: [Found.Distance],
  count: Size,
  neighbor_at: fn(Size) -> Found,
  limit: Found.Distance? = none,
) -> (List<Found>, Size) {
  // This isn't a `proved require`, since every program that searches would have to prove it again.
  spec are_bounds_true = every index, bound in bounds {
    if neighbor_at(index) returns found { found.candidate() == index and bound <= found.distance() }
  }

  claim result.0.size <= count
  claim if limit is none { result.0.size == min(count, bounds.size) }
  claim every neighbor in result.0 { is_within(neighbor.distance(), limit) }
  claim if are_bounds_true { is_in_order(result.0) }
  claim every neighbor in result.0 {
    if are_bounds_true {
      neighbor.candidate() < bounds.size
        and if neighbor_at(neighbor.candidate()) returns found { identical(neighbor, found) }
    }
  }

  claim every index in 0..bounds.size {
    if are_bounds_true
        and not is_listed(result.0, index)
        and neighbor_at(index) returns found
        and is_within(found.distance(), limit) {
      result.0.size == count and all_precede(result.0, found.distance(), index)
    }
  }

  entries = List.filled_by(bounds.size, index => Entry<Found> { key: bounds[index], index })
  var queue = Heap.of(entries, comes_first)
  var neighbors = List<Found>(), skipped = bounds.size
  while neighbors.size < count {
    invariant is_heap(queue.items(), comes_first)
    invariant neighbors.size <= count and neighbors.size + queue.size == bounds.size

    // Each candidate is in the queue or among the neighbors, just once.
    invariant every index in 0..bounds.size {
      if are_bounds_true {
        entries_for(queue.items(), index) + neighbors.count(each => each.candidate() == index) == 1
      }
    }

    // The neighbors are in order, and ahead of everything in the queue.
    invariant if are_bounds_true { is_in_order(neighbors) }
    invariant every entry in queue.items() {
      entry.index < bounds.size
        and if are_bounds_true { all_precede(neighbors, entry.key, entry.index) }
    }

    invariant every entry in queue.items() {
      if entry.planned is some(known) {
        entry.key == known.distance()
          and (not are_bounds_true or entry.index == known.candidate())
          and if neighbor_at(entry.index) returns found { identical(known, found) }
      } else {
        entry.key == bounds[entry.index]
      }
    }

    // A plan stays with the candidate that it was made for.
    invariant every neighbor in neighbors {
      if are_bounds_true {
        neighbor.candidate() < bounds.size
          and if neighbor_at(neighbor.candidate()) returns found { identical(neighbor, found) }
      }
    }

    spec before = queue.items()
    prove every other in 0..bounds.size {
      not are_bounds_true
        or is_listed(neighbors, other)
        or any entry in before { entry.index == other }
    }

    first = queue.pop(comes_first) else break
    proof one_entry_more(before, queue.items(), first)
    Entry { key, index, planned } = take first
    prove every entry in queue.items() { entry.index < bounds.size and entry.key >= key }
    if limit is some(farthest) and key > farthest {
      prove every other in 0..bounds.size {
        not are_bounds_true
          or is_listed(neighbors, other)
          or any entry in before { entry.index == other and entry.key >= key }
      }

      prove every entry in before {
        if are_bounds_true and neighbor_at(entry.index) returns found {
          entry.key <= found.distance()
        }
      }

      prove every other in 0..bounds.size {
        if are_bounds_true
            and not is_listed(neighbors, other)
            and neighbor_at(other) returns found {
          not is_within(found.distance(), limit)
        }
      }

      break
    }

    prove if are_bounds_true { entries_for(queue.items(), index) == 0 }

    // The rest of the queue ranks strictly behind this entry.
    prove if are_bounds_true {
      every entry in queue.items() {
        key < entry.key or (key == entry.key and index < entry.index)
      }
    } by {
      has_no_entry(queue.items(), index)
    }

    if planned is some(known) {
      neighbors.push(known)
    } else {
      found = neighbor_at(index)
      solved = Entry<Found> { key: found.distance(), index, planned: found }
      spec rest = queue.items()
      spec added = solved
      queue.push(solved, comes_first)
      proof one_entry_more(queue.items(), rest, added)
      skipped -= 1
    }
  }

  prove every index in 0..bounds.size {
    not are_bounds_true
      or neighbors.size < count
      or is_listed(neighbors, index)
      or any entry in queue.items() { entry.index == index }
  }

  (neighbors, skipped)
}

fn comes_first<Found: Ranked>(a: Entry<Found>, b: Entry<Found>) -> Bool {
  a.key < b.key or (a.key == b.key and a.index < b.index)
}

// Each of the neighbors is nearer than this candidate, or is as near and has a lower index.
pub spec fn all_precede<Found: Ranked>(
  neighbors: [Found],
  distance: Found.Distance,
  index: Int,
) -> Bool {
  every neighbor in neighbors {
    neighbor.distance() < distance
      or (neighbor.distance() == distance and neighbor.candidate() < index)
  }
}

pub spec fn is_in_order<Found: Ranked>(neighbors: [Found]) -> Bool {
  every at, neighbor in neighbors {
    all_precede(neighbors[..at], neighbor.distance(), neighbor.candidate())
  }
}

pub spec fn is_listed<Found: Ranked>(neighbors: [Found], index: Int) -> Bool {
  any neighbor in neighbors { neighbor.candidate() == index }
}

pub spec fn is_within<Distance: Ordered + Plain>(distance: Distance, limit: Distance?) -> Bool {
  if limit is some(farthest) { distance <= farthest } else { true }
}

spec fn entries_for<Found: Ranked>(entries: [Entry<Found>], index: Int) -> Int {
  entries.count(entry => entry.index == index)
}

proof fn one_entry_more<Found: Ranked>(
  longer: [Entry<Found>],
  shorter: [Entry<Found>],
  added: Entry<Found>,
) {
  require is_permutation(longer, shorter + [added])
  claim every index: Int {
    entries_for(longer, index)
      == entries_for(shorter, index) + if added.index == index { 1 } else { 0 }
  }
}

proof fn has_no_entry<Found: Ranked>(entries: [Entry<Found>], index: Int) {
  require entries_for(entries, index) == 0
  claim every entry in entries { entry.index != index }
}
