import random
import ./histogram { Mass }

fn whole(supply: [Mass], demand: [Mass], costs: [List<u64>]) -> Problem {
  Problem { supply, demand, required: supply.sum(), costs: :by_table(costs) }
}

test "the cheapest plan may pass over the cheapest move" {
  plan = solve(whole([1, 1], [1, 1], [[1, 2], [2, 100]]))
  expect plan.distance == 4
  expect plan.moves == [Move { from: 0, to: 1, mass: 1 }, Move { from: 1, to: 0, mass: 1 }]
}

test "a textbook problem" {
  costs: List<List<u64>> = [[19, 30, 50, 10], [70, 30, 40, 60], [40, 8, 70, 20]]
  expect solve(whole([7, 9, 18], [5, 8, 7, 14], costs)).distance == 743
}

test "no bins need no moves" {
  expect solve(whole([], [], [])) == Plan { distance: 0, moves: [] }
}

test "the largest mass can move at the largest cost" {
  (mass, cost) = (Int.max_value(), u64.max_value())
  expect solve(whole([mass], [mass], [[cost]])).distance == i128(mass) * cost
  expect solve(whole([mass - 1, 1], [1, mass - 1], [[0, cost], [cost, 0]])).distance
    == i128(mass - 2) * cost
}

// Equal masses and few costs make most pivots move nothing. `solve` checks its own answer.
test "problems that are full of ties are solved" (seed: u64) {
  var rng = random.new(seed)
  size = 1 + rng.below(24)
  costs = List.filled_by(size, _ => List.filled_by(size, _ => u64(rng.below(3))))
  ones = List.filled(size, Mass(1))
  expect solve(whole(ones, ones, costs)).moves.size == size
}
