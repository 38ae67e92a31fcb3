// Pads a problem so that all of its mass moves, which the simplex method needs.
//
// In a partial match, an extra source fills the room that the targets have left over, and an extra
// target takes the mass that stays behind. Each comes last, and only if it has some mass.

part of simplex

// The real problem is borrowed, since its table of costs can take gigabytes.
type Padded { real: read Problem, supply: List<Mass>, demand: List<Mass> }

fn Padded.new(real: Problem) -> Padded {
  Padded {
    real,
    supply: with_extra(real.supply, real.demand.sum() - real.required),
    demand: with_extra(real.demand, real.supply.sum() - real.required),
  }
}

fn with_extra(masses: [Mass], extra: Int) -> List<Mass> {
  if Mass.of(extra) is some(mass) { masses + [mass] } else { masses }
}

// Staying behind is free. Each unit that went from the extra source to the extra target would make
// one more real unit move, so that has a cost, which is enough to keep it out of the cheapest plan.
inline fn Padded.cost(self, from: Size, to: Size) -> u64 {
  (is_real_source, is_real_target) = (from < @real.supply.size, to < @real.demand.size)
  if is_real_source and is_real_target { return @real.cost(from, to) }
  if is_real_source or is_real_target { 0 } else { 1 }
}

inline fn Padded.score(self, from: Size, to: Size) -> i128 { score(@cost(from, to), cost_weight) }

// Reads the real problem's moves and heights off a tree, leaving out the extra source and target.
fn Padded.read_answer(self, tree: Tree) -> (List<IndexMove>, Heights) {
  (sources, targets) = (@real.supply.size, @real.demand.size)
  var moves = tree.moves()
  moves.retain(move => move.from < sources and move.to < targets)
  heights = Heights {
    from: List.filled_by(sources, from => tree.source_height(from)),
    to: tree.target_heights()[..targets],
  }

  (moves, heights)
}
