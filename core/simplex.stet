// The network simplex method, which solves a transport problem with any costs.

import ./heights { Heights }
import ./histogram { Mass }
import ./problem { Costs, IndexMove, Problem }
import ./track { Track }
import ./tree { Tree }

// A move that isn't in the tree, and what each unit would save by taking it.
type Pivot { from: Size, to: Size, saving: i128 }

// The search for a pivot goes through the table of all sources and targets, a block at a time.
type Scan {
  columns: Size,
  block_size: Size,
  turns: List<Int>,  // For each row, how many pivots a block may give before the scan moves on.
  row: Size = 0,
  column: Size = 0,
  turns_used: Int = 0,
}

// Returns the cheapest moves, and heights that show it.
pub fn propose(problem: Problem) -> (List<IndexMove>, Heights) {
  if problem.supply.size >= problem.demand.size { return optimize(problem) }

  // The tree is quickest with few targets, so this solves the problem backward.
  (moves, heights) = optimize(reversed(problem))
  (
    moves.map(move => IndexMove { from: move.to, to: move.from, mass: move.mass }),
    Heights { from: heights.to.map(height => -height), to: heights.from.map(height => -height) },
  )
}

fn reversed(problem: Problem) -> Problem {
  costs: Costs = match problem.costs {
    :by_table(rows) =>
      :by_table(List.filled_by(problem.demand.size, to => rows.map(row => row[to])))
    :by_track(track) => :by_track(Track { ..track, from: track.to, to: track.from })
  }

  Problem { supply: problem.demand, demand: problem.supply, required: problem.required, costs }
}

// The method needs all of the mass to move. So in a partial match, an extra source fills the room
// that the targets have left over, and an extra target takes the mass that stays behind.
fn optimize(problem: Problem) -> (List<IndexMove>, Heights) {
  supply = with_extra(problem.supply, problem.demand.sum() - problem.required)
  demand = with_extra(problem.demand, problem.supply.sum() - problem.required)
  var tree = Tree.new(supply, demand)
  var scan = Scan.new(supply, demand.size)
  while scan.next_pivot(problem, tree) is some(Pivot { from, to, .. }) {
    tree.pivot(from, supply.size + to, cost_with_extras(problem, from, to))
  }

  var moves = List<IndexMove>()
  for node in 0..supply.size + demand.size {
    (from, target, mass) = tree.shipment(node) else continue
    to = target - supply.size
    if from < problem.supply.size and to < problem.demand.size {
      moves.push(IndexMove { from, to, mass })
    }
  }

  heights = Heights {
    from: List.filled_by(problem.supply.size, from => tree.source_height(from)),
    to: tree.target_heights()[..problem.demand.size],
  }

  (moves, heights)
}

fn with_extra(masses: [Mass], extra: Int) -> List<Mass> {
  if Mass.of(extra) is some(mass) { masses + [mass] } else { masses }
}

// Staying behind is free. Each unit that went from the extra source to the extra target would make
// one more real unit move, so that has a cost, which is enough to keep it out of the cheapest plan.
inline fn cost_with_extras(problem: Problem, from: Size, to: Size) -> u64 {
  (is_real_source, is_real_target) = (from < problem.supply.size, to < problem.demand.size)
  if is_real_source and is_real_target { return problem.cost(from, to) }
  if is_real_source or is_real_target { 0 } else { 1 }
}

// A heavy source needs an edge to many targets, so it gets turns in proportion to its mass. With
// only one, each of those edges would take a pass over the whole table.
fn Scan.new(supply: [Mass], columns: Size) -> Scan {
  block_size = min((supply.size * columns).isqrt(), columns)
  total = supply.sum(mass => i128(mass))
  Scan { columns, block_size, turns: supply.map(mass => Int(i128(mass) * block_size / total)) }
}

// Returns the best pivot in the next block that has one, or none if no block does. That takes
// more pivots than finding the best of all would, but far less time.
fn Scan.next_pivot(edit self, problem: Problem, tree: Tree) -> Pivot? {
  rows = @turns.size
  target_heights = tree.target_heights()
  var best = Pivot { from: 0, to: 0, saving: 0 }, seen = 0
  while seen < rows * @columns and best.saving == 0 {
    (from, end) = (@row, min(@column + @block_size, @columns))
    height = tree.source_height(from)
    for to in @column..end {
      saving = height - target_heights[to] - cost_with_extras(problem, from, to)
      if saving > best.saving { best = Pivot { from, to, saving } }
    }

    seen += end - @column
    @turns_used += 1
    if best.saving == 0 or @turns_used >= @turns[from] {
      (@row, @column) = if end < @columns { (from, end) } else { ((from + 1) % rows, 0) }
      @turns_used = 0
    }
  }

  if best.saving > 0 { best } else { none }
}
