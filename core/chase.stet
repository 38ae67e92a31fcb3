// The search for pivots once they're scarce.
//
// If only short moves are cheap, they form a long chain, and each pivot just makes way for the next
// one along it. A pass through the whole table would only get a link or two further. But the next
// pivot usually has an end near the edges that the last one added and removed, so this looks there.

part of simplex

// A *lead* is a node of the tree whose row or column of the table is waiting to be searched.
type Chase {
  rows: Size,
  columns: Size,
  order: List<Size>,
  leads: Deque<Size>,
  is_lead: List<Bool>,
  rng: random.Rng,
}

// How far below each end of an edge to look for leads. With fewer nodes the trail is often lost,
// and with more, most of the searches find nothing.
const nodes_below = 8

// After each pass, leads get as long as this many more would take, in case they're the slower way.
const passes_for_leads = 4

fn Chase.new(rows: Size, columns: Size) -> Chase {
  Chase {
    rows,
    columns,
    order: List.filled_by(rows, from => from),
    leads: Deque(),
    is_lead: List.filled(rows + columns, false),
    rng: random.new(1),
  }
}

// Searches every row, and then follows the leads. Returns whether it made any pivot, so the method
// still only ends when no move in the whole table saves anything.
fn Chase.improve(edit self, problem: Problem, edit tree: Tree) -> Bool {
  @rng.shuffle(edit @order)
  var has_pivoted = false
  for from in copy @order {
    while @search_row(problem, edit tree, from) { has_pivoted = true }
  }

  if not has_pivoted { return false }

  var pairs_left = passes_for_leads * @rows * @columns
  while pairs_left > 0 and @leads.pop_front() is some(node) {
    @is_lead[node] = false
    if node < @rows {
      _ = @search_row(problem, edit tree, node)
      pairs_left -= @columns
    } else {
      @search_column(problem, edit tree, node - @rows)
      pairs_left -= @rows
    }
  }

  true
}

// Makes the best pivot from a source, and returns whether it had one.
fn Chase.search_row(edit self, problem: Problem, edit tree: Tree, from: Size) -> Bool {
  (height, target_heights) = (tree.source_height(from), tree.target_heights())
  var best = Partner {}
  for to, target_height in target_heights {
    best.consider(
      tree,
      @rows + to,
      height - target_height,
      () => score_with_extras(problem, from, to),
    )
  }

  target = best.node else return false
  @pivot(problem, edit tree, from, target - @rows)
  true
}

// Makes the best pivot to a target, if it has one.
fn Chase.search_column(edit self, problem: Problem, edit tree: Tree, to: Size) {
  height = tree.target_heights()[to]
  var best = Partner {}
  for from in 0..@rows {
    best.consider(
      tree,
      from,
      tree.source_height(from) - height,
      () => score_with_extras(problem, from, to),
    )
  }

  if best.node is some(from) { @pivot(problem, edit tree, from, to) }
}

fn Chase.pivot(edit self, problem: Problem, edit tree: Tree, from: Size, to: Size) {
  (cut_source, cut_target) = tree.pivot(from, @rows + to, score_with_extras(problem, from, to))
  for end in [from, @rows + to, cut_source, cut_target] {
    tree.visit_around(end, nodes_below, node => {
      if not replace(edit @is_lead[node], true) { @leads.push_back(node) }
    })
  }
}

// The other end of the best pivot so far in a row or a column, and what each unit would save. Until
// there is one, that's the least that a pivot has to save.
type Partner { node: Size? = none, saving: i128 = 1 }

// A move saves its drop in height, less its score. The score is slow to fetch down a column, so
// it's left alone if the drop is too small anyway. Ties go to the node whose edge has more mass to
// give up, or a heavy bin could be moved a few units at a time, by way of light ones.
inline fn Partner.consider(edit self, tree: Tree, node: Size, drop: i128, score_of: fn() -> i128) {
  if drop < @saving { return }
  saving = drop - score_of()
  if saving < @saving { return }
  if saving == @saving
      and @node is some(other)
      and tree.flow_above(node) <= tree.flow_above(other) {
    return
  }

  (@node, @saving) = (node, saving)
}
