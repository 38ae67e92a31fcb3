// Finds the nearest candidates, and solves as few of the others as their bounds allow.

import ./plans { Plan }

// A candidate, by its index in the collection, and the plan that moves the query onto it.
pub data Neighbor<Bin> { index: Size, plan: Plan<Bin> }

// The neighbors, nearest first, and the number of candidates that a bound alone ruled out.
pub data Ranking<Bin> { neighbors: List<Neighbor<Bin>>, skipped: Size }

// A candidate's key is its lower bound until it has a plan, and then its distance.
type Entry<Bin> { key: i128, index: Size, plan: Plan<Bin>? = none }

// Returns the first `count` candidates, by distance and then by index.
//
// It always works on the entry with the least key. If that's a distance, then every other candidate
// is at least as far, solved or not, so it's the next neighbor.
pub fn rank<Bin: Owned + Copy>(
  bounds: [i128],
  count: Size,
  plan_for: fn(Size) -> Plan<Bin>,
) -> Ranking<Bin> {
  entries = List.filled_by(bounds.size, index => Entry<Bin> { key: bounds[index], index })
  var queue = Heap.of(entries, comes_first)
  var neighbors = List<Neighbor<Bin>>(), skipped = bounds.size
  while neighbors.size < count {
    Entry { index, plan, .. } = queue.pop(comes_first) else break
    if plan is some(known) {
      neighbors.push(Neighbor { index, plan: known })
    } else {
      found = plan_for(index)
      queue.push(Entry { key: found.distance, index, plan: found }, comes_first)
      skipped -= 1
    }
  }

  Ranking { neighbors, skipped }
}

fn comes_first<Bin>(a: Entry<Bin>, b: Entry<Bin>) -> Bool {
  a.key < b.key or (a.key == b.key and a.index < b.index)
}
