// Finds the nearest candidates, and solves as few of the others as their bounds allow.

import ./plans { Plan }

// A candidate, by its index in the collection, and the plan that moves the query onto it.
pub data Neighbor<Bin> { index: Size, plan: Plan<Bin> }

// The neighbors, nearest first, and the number of candidates that a bound alone ruled out.
pub data Ranking<Bin> { neighbors: List<Neighbor<Bin>>, skipped: Size }

// A candidate's key is its lower bound until it has a plan, and then its distance.
type Entry<Bin> { key: i128, index: Size, plan: Plan<Bin>? = none }

// Returns the first `count` candidates, by distance and then by index.
//
// It always works on the entry with the least key. If that's a distance, then every other candidate
// is at least as far, solved or not, so it's the next neighbor.
pub fn rank<Bin: Owned + Copy, Candidate>(
  candidates: [Candidate],
  bounds: [i128],
  count: Size,
  plan_for: fn(Candidate) -> Plan<Bin>,
) -> Ranking<Bin> {
  require bounds.size == candidates.size
  spec are_bounds_true = every index, candidate in candidates {
    if plan_for(candidate) returns found { bounds[index] <= found.distance }
  }

  claim result.neighbors.size == min(count, candidates.size)
  claim if are_bounds_true { is_in_order(result.neighbors) }
  claim every neighbor in result.neighbors {
    neighbor.index < candidates.size
      and if plan_for(candidates[neighbor.index]) returns found { identical(neighbor.plan, found) }
  }

  claim every index, candidate in candidates {
    if are_bounds_true
        and not is_listed(result.neighbors, index)
        and plan_for(candidate) returns found {
      all_precede(result.neighbors, found.distance, index)
    }
  }

  entries = List.filled_by(bounds.size, index => Entry<Bin> { key: bounds[index], index })
  var queue = Heap.of(entries, comes_first)
  var neighbors = List<Neighbor<Bin>>(), skipped = bounds.size
  while neighbors.size < count {
    invariant is_heap(queue.items(), comes_first)
    invariant neighbors.size <= count and neighbors.size + queue.size == bounds.size

    // Each candidate is in the queue or among the neighbors, just once.
    invariant every index in 0..bounds.size {
      entries_for(queue.items(), index) + neighbors.count(neighbor => neighbor.index == index) == 1
    }

    // The neighbors are in order, and ahead of everything in the queue.
    invariant if are_bounds_true { is_in_order(neighbors) }
    invariant every entry in queue.items() {
      entry.index < bounds.size
        and if are_bounds_true { all_precede(neighbors, entry.key, entry.index) }
    }

    invariant every entry in queue.items() {
      if entry.plan is some(known) {
        entry.key == known.distance
          and if plan_for(candidates[entry.index]) returns found { identical(known, found) }
      } else {
        entry.key == bounds[entry.index]
      }
    }

    // A plan stays with the candidate that it was made for.
    invariant every neighbor in neighbors {
      neighbor.index < candidates.size
        and if plan_for(candidates[neighbor.index]) returns found {
          identical(neighbor.plan, found)
        }
    }

    spec before = queue.items()
    first = queue.pop(comes_first) else break
    proof one_entry_more(before, queue.items(), first)
    Entry { index, plan, .. } = take first
    prove entries_for(queue.items(), index) == 0
    if plan is some(known) {
      neighbors.push(Neighbor { index, plan: known })
    } else {
      found = plan_for(candidates[index])
      solved = Entry { key: found.distance, index, plan: found }
      spec rest = queue.items()
      spec added = solved
      queue.push(solved, comes_first)
      proof one_entry_more(queue.items(), rest, added)
      skipped -= 1
    }
  }

  prove every index in 0..bounds.size {
    is_listed(neighbors, index) or any entry in queue.items() { entry.index == index }
  }

  Ranking { neighbors, skipped }
}

fn comes_first<Bin>(a: Entry<Bin>, b: Entry<Bin>) -> Bool {
  a.key < b.key or (a.key == b.key and a.index < b.index)
}

// Each of the neighbors is nearer than this candidate, or is as near and has a lower index.
pub spec fn all_precede<Bin>(neighbors: [Neighbor<Bin>], distance: Int, index: Int) -> Bool {
  every neighbor in neighbors {
    neighbor.plan.distance < distance
      or (neighbor.plan.distance == distance and neighbor.index < index)
  }
}

pub spec fn is_in_order<Bin>(neighbors: [Neighbor<Bin>]) -> Bool {
  every at, neighbor in neighbors {
    all_precede(neighbors[..at], neighbor.plan.distance, neighbor.index)
  }
}

pub spec fn is_listed<Bin>(neighbors: [Neighbor<Bin>], index: Int) -> Bool {
  any neighbor in neighbors { neighbor.index == index }
}

spec fn entries_for<Bin>(entries: [Entry<Bin>], index: Int) -> Int {
  entries.count(entry => entry.index == index)
}

proof fn one_entry_more<Bin>(longer: [Entry<Bin>], shorter: [Entry<Bin>], added: Entry<Bin>) {
  require is_permutation(longer, shorter + [added])
  claim every index: Int {
    entries_for(longer, index)
      == entries_for(shorter, index) + if added.index == index { 1 } else { 0 }
  }
}
