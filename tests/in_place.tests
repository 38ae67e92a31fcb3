import earthmover { Histogram, Move, circle, from_counts, line, nearest, plan, plan_by_shape }

// Each move's source, target, mass and work.
fn rows<Bin: Owned + Copy>(moves: [Move<Bin>]) -> List<(Bin, Bin, Int, i128)> {
  moves.map(move => (move.from, move.to, Int(move.mass), move.work))
}

fn length(word: Text) -> Int { word.size }

test "a shift along a line only carries one end to the other, in a plan or a search" {
  (from, to) = (from_counts([5, 5, 5, 0]), from_counts([0, 5, 5, 5]))
  found = plan(from, to, line())
  expect rows(found.moves) == [(0, 3, 5, 15), (1, 1, 5, 0), (2, 2, 5, 0)]

  neighbors = nearest(from, [from_counts([0, 0, 0, 15]), to], 1, line()).neighbors
  expect neighbors.map(neighbor => (neighbor.index, neighbor.plan)) == [(1, found)]
}

test "on a circle, mass that's whole laps from its target stays" {
  (from, to) = (Histogram<Int>.of([(23, 2), (0, 3)]), Histogram<Int>.of([(24, 2), (1, 3)]))
  expect rows(plan(from, to, circle(24)).moves) == [(23, 1, 2, 4), (0, 24, 2, 0), (0, 1, 1, 1)]
}

test "each listing of a repeated bin stays by its own move" {
  from = Histogram<Int>.of([(1, 1), (0, 3), (1, 2)])
  expect rows(plan(from, from_counts([0, 3, 3]), line()).moves)
    == [(1, 1, 1, 0), (0, 2, 3, 6), (1, 1, 2, 0)]
}

test "mass stays in a plan by shape" {
  found = plan_by_shape(from_counts([10, 10]), from_counts([0, 1, 2]), line())
  expect found.common_total == 6
  expect rows(found.moves) == [(0, 2, 3, 6), (1, 1, 2, 0), (1, 2, 1, 1)]
}

test "different bins with the same position are one place" {
  from = Histogram<Text>.of([("a", 2), ("ox", 2)])
  to = Histogram<Text>.of([("be", 2), ("cat", 2)])
  expect rows(plan(from, to, :line(length)).moves) == [("a", "cat", 2, 4), ("ox", "be", 2, 0)]
}
