// The best few of the neighbors that a search has planned so far.

import ./order { Ranked, all_precede, is_in_order, is_listed, precedes }

// The top of the heap is the neighbor that ranks last.
pub type Shortlist<Found: Ranked> { pub readonly capacity: Size, heap: Heap<Found> }
  claim @heap.size <= @capacity and is_heap(@heap.items(), ranks_behind)

pub fn Shortlist.new(capacity: Size) -> Shortlist<Found> {
  claim result.capacity == capacity and result.items().size == 0

  Shortlist { capacity, heap: Heap() }
}

pub spec fn Shortlist.items(self) -> [Found] { @heap.items() }

// The list is full of neighbors that rank ahead of this candidate.
pub spec fn Shortlist.excludes(self, distance: Found.Distance, index: Int) -> Bool {
  @items().size == @capacity and all_precede(@items(), distance, index)
}

// Whether a candidate at this distance would be kept.
pub fn Shortlist.has_room_for(self, distance: Found.Distance, index: Size) -> Bool {
  claim result or is_listed(@items(), index) or @excludes(distance, index)

  // A candidate that's behind the top of the heap is behind all of it.
  proof heap_root_is_minimum(@heap.items(), ranks_behind)
  @heap.size < @capacity
    or (@heap.peek() is some(last) and precedes(distance, index, last.distance(), last.candidate()))
}

// Adds a neighbor, and then drops the last if there are too many.
pub fn Shortlist.offer(edit self, take found: Found) {
  spec before = (old self).items()
  spec offered = before + [old found]
  spec are_distinct =
    before.all_distinct(each => each.candidate()) and not is_listed(before, (old found).candidate())

  claim @capacity == old @capacity and @items().size == min(before.size + 1, @capacity)
  claim every kept in @items() {
    any each in offered { identical(each, kept) }
  }

  claim if are_distinct { @items().all_distinct(each => each.candidate()) }
  claim every each in offered {
    is_listed(@items(), each.candidate()) or @excludes(each.distance(), each.candidate())
  }

  claim every distance: Found.Distance {
    every index: Int {
      if (old self).excludes(distance, index) { @excludes(distance, index) }
    }
  }

  if @heap.size < @capacity {
    @heap.push(found, ranks_behind)
  } else if @heap.peek() is some(last) and ranks_behind(last, found) {
    @heap.replace_first(found, ranks_behind)
  }
}

// Returns the neighbors, nearest first.
pub fn Shortlist.into_sorted(take self) -> List<Found> {
  spec before = (old self).items()

  claim result.size == before.size and is_permutation(result, before)
  claim if before.all_distinct(each => each.candidate()) { is_in_order(result) }

  var neighbors = (take @heap).into_list()
  neighbors.sort_with((a, b) => ranks_behind(b, a))
  neighbors
}

fn ranks_behind<Found: Ranked>(a: Found, b: Found) -> Bool {
  precedes(b.distance(), b.candidate(), a.distance(), a.candidate())
}
