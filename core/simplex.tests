import ./solver { solve }

fn with_costs(rows: [List<u64>], masses: [Mass]) -> Problem {
  Problem { supply: masses, demand: masses, required: masses.sum(), costs: :by_table(rows) }
}

test "a step up in the costs is a penalty, and a slope or a cap isn't" {
  expect penalty_of(with_costs([[0, 1], [1, 0]], [1, 1])) == 1
  expect penalty_of(with_costs([[2, 1000], [999, 3]], [1, 1])) == 750
  expect penalty_of(with_costs([[0, 1, 2], [1, 0, 1], [2, 1, 0]], [1, 1, 1])) is none
  expect penalty_of(with_costs([[0, 1, 9], [1, 0, 1], [2, 1, 0]], [1, 1, 1])) is none
  expect penalty_of(with_costs([], [])) is none
}

// Each source can only reach the targets that rank no higher, so just one plan avoids the penalty.
test "the start finds the only way around a penalty, however the bins are listed" (seed: u64) {
  var rng = random.new(seed)
  masses = List.filled_by(1 + rng.below(20), _ => Mass(1 + rng.below(1000)))
  var ranks = List.filled_by(masses.size, at => at)
  rng.shuffle(edit ranks)
  rows = ranks.map(from => ranks.map(to => u64(if to <= from { rng.below(9) } else { 100 })))
  var tree = Tree.new(masses, masses)
  problem = with_costs(rows, masses)
  start_below(100, Padded.new(problem), edit tree)

  expect tree.moves().sorted_by(move => move.from)
    == List.filled_by(masses.size, at => IndexMove { from: at, to: at, mass: masses[at] })
}

// Few small problems get as far as a chase, so here it does all of the work.
test "a chase alone finds a plan that's as good as any" (seed: u64, unit: u32) {
  var rng = random.new(seed)
  masses = List.filled_by(1 + rng.below(20), _ => Mass(1 + rng.below(1 << rng.below(6))))
  rows = masses.map(_ => masses.map(_ => (u64(unit) << 30) * u64(rng.below(4))))
  problem = with_costs(rows, masses)
  var tree = Tree.new(masses, masses)
  chase_pivots(Padded.new(problem), edit tree)

  (moves, best) = (tree.moves(), solve(problem))
  expect problem.checked_work(moves) == best.distance
  expect mass_in_place(moves, problem) == mass_in_place(best.moves, problem)
}

fn mass_in_place(moves: [IndexMove], problem: Problem) -> Int {
  moves.filter(move => problem.cost(move.from, move.to) == 0).sum(move => Int(move.mass))
}
