// The search for pivots once they're scarce.
//
// If only short moves are cheap, they form a long chain, and each pivot just makes way for the next
// one along it. A pass through the whole table would only get a link or two further. But the next
// pivot usually has an end near the edges that the last one added and removed, so this looks there.

part of simplex

// A *lead* is a source or a target whose row or column of the table is waiting to be searched.
type Chase {
  order: List<Size>,
  leads: Deque<End>,
  is_source_lead: List<Bool>,
  is_target_lead: List<Bool>,
  rng: random.Rng,
}

// How far below each end of an edge to look for leads. With fewer nodes the trail is often lost,
// and with more, most of the searches find nothing.
const nodes_below = 8

// After each pass, leads get as long as this many more would take, in case they're the slower way.
const passes_for_leads = 4

// Pivots until no move saves anything.
fn chase_pivots(padded: Padded, edit tree: Tree) {
  var chase = Chase.new(padded)
  while chase.improve(padded, edit tree) {}
}

fn Chase.new(padded: Padded) -> Chase {
  (rows, columns) = (padded.supply.size, padded.demand.size)
  Chase {
    order: List.filled_by(rows, from => from),
    leads: Deque(),
    is_source_lead: List.filled(rows, false),
    is_target_lead: List.filled(columns, false),
    rng: random.new(1),
  }
}

fn Chase.is_lead(self, end: End) -> edit Bool {
  match end {
    :source(from) => @is_source_lead[from]
    :target(to) => @is_target_lead[to]
  }
}

// Searches every row, and then follows the leads. Returns whether it made any pivot, so the method
// still only ends when no move in the whole table saves anything.
fn Chase.improve(edit self, padded: Padded, edit tree: Tree) -> Bool {
  @rng.shuffle(edit @order)
  var has_pivoted = false
  for from in copy @order {
    while @search_row(padded, edit tree, from) { has_pivoted = true }
  }

  if not has_pivoted { return false }

  (rows, columns) = (padded.supply.size, padded.demand.size)
  var pairs_left = passes_for_leads * rows * columns
  while pairs_left > 0 and @leads.pop_front() is some(lead) {
    @is_lead(lead) = false
    match lead {
      :source(from) => {
        _ = @search_row(padded, edit tree, from)
        pairs_left -= columns
      }
      :target(to) => {
        @search_column(padded, edit tree, to)
        pairs_left -= rows
      }
    }
  }

  true
}

// Makes the best pivot from a source, and returns whether it had one.
fn Chase.search_row(edit self, padded: Padded, edit tree: Tree, from: Size) -> Bool {
  (height, target_heights) = (tree.source_height(from), tree.target_heights())
  var best = Partner {}
  for to, target_height in target_heights {
    best.consider(
      to,
      height - target_height,
      () => padded.score(from, to),
      target => tree.flow_above(:target(target)),
    )
  }

  to = best.index else return false
  @pivot(padded, edit tree, from, to)
  true
}

// Makes the best pivot to a target, if it has one.
fn Chase.search_column(edit self, padded: Padded, edit tree: Tree, to: Size) {
  height = tree.target_heights()[to]
  var best = Partner {}
  for from in 0..padded.supply.size {
    best.consider(
      from,
      tree.source_height(from) - height,
      () => padded.score(from, to),
      source => tree.flow_above(:source(source)),
    )
  }

  if best.index is some(from) { @pivot(padded, edit tree, from, to) }
}

fn Chase.pivot(edit self, padded: Padded, edit tree: Tree, from: Size, to: Size) {
  cut = tree.pivot(from, to, padded.score(from, to))
  ends: [End?; 4] = [:source(from), :target(to), cut.0, cut.1]
  for end in ends {
    tree.visit_around(end else continue, nodes_below, near => {
      if not replace(edit @is_lead(near), true) { @leads.push_back(near) }
    })
  }
}

// The other end of the best pivot so far in a row or a column, and what each unit would save. Until
// there is one, that's the least that a pivot has to save.
type Partner { index: Size? = none, saving: i128 = 1 }

// A move saves its drop in height, less its score. The score is slow to fetch down a column, so
// it's left alone if the drop is too small anyway. Ties go to the end whose edge has more mass to
// give up, or a heavy bin could be moved a few units at a time, by way of light ones.
inline fn Partner.consider(
  edit self,
  index: Size,
  drop: i128,
  score_of: fn() -> i128,
  flow_above: fn(Size) -> Int,
) {
  if drop < @saving { return }
  saving = drop - score_of()
  if saving < @saving { return }
  if saving == @saving and @index is some(other) and flow_above(index) <= flow_above(other) {
    return
  }

  (@index, @saving) = (index, saving)
}
