import graph { Network }
import random
import ./histogram { Mass }

fn whole(supply: [Mass], demand: [Mass], costs: [List<u64>]) -> Problem {
  Problem { supply, demand, required: supply.sum(), costs: :by_table(costs) }
}

test "the cheapest plan may pass over the cheapest move" {
  plan = solve(whole([1, 1], [1, 1], [[1, 2], [2, 100]]))
  expect plan.distance == 4
  expect plan.moves
    == [IndexMove { from: 0, to: 1, mass: 1 }, IndexMove { from: 1, to: 0, mass: 1 }]
}

test "a textbook problem" {
  costs: List<List<u64>> = [[19, 30, 50, 10], [70, 30, 40, 60], [40, 8, 70, 20]]
  expect solve(whole([7, 9, 18], [5, 8, 7, 14], costs)).distance == 743
}

test "no bins need no moves" {
  expect solve(whole([], [], [])) == Solution { distance: 0, moves: [] }
}

test "the largest mass can move at the largest cost" {
  (mass, cost) = (Int.max_value(), u64.max_value())
  expect solve(whole([mass], [mass], [[cost]])).distance == i128(mass) * cost
  expect solve(whole([mass - 1, 1], [1, mass - 1], [[0, cost], [cost, 0]])).distance
    == i128(mass - 2) * cost
}

// Equal masses and few costs make most pivots move nothing. `solve` checks its own answer.
test "problems that are full of ties are solved" (seed: u64) {
  var rng = random.new(seed)
  size = 1 + rng.below(24)
  costs = List.filled_by(size, _ => List.filled_by(size, _ => u64(rng.below(3))))
  ones = List.filled(size, Mass(1))
  expect solve(whole(ones, ones, costs)).moves.size == size
}

type Piles = List<Mass> where 1 <= it.size <= 5

test "masses and costs of any size are solved" (
  supply: Piles,
  demand: Piles,
  cells: [u64; 25],
  spare: u8,
) {
  // A histogram's total fits in an Int.
  (from, to) =
    (supply.map(mass => Mass(mass.ceil_div(6))), demand.map(mass => Mass(mass.ceil_div(6))))
  required = max(min(from.sum(), to.sum()) - spare, 0)
  rows = List.filled_by(from.size, row => cells[5 * row..5 * row + to.size].list())
  plan = solve(Problem { supply: from, demand: to, required, costs: :by_table(rows) })
  expect plan.moves.sum(move => Int(move.mass)) == required
}

// Solves the problem with the graph library, which uses another algorithm.
fn cost_of_cheapest_flow(problem: Problem) -> i128 {
  sources = problem.supply.size
  (start, end) = (sources + problem.demand.size, sources + problem.demand.size + 1)

  // Each edge has its ends, its capacity and its cost.
  var edges = List<((Int, Int), u32, u32)>()
  for to, mass in problem.demand { edges.push(((sources + to, end), u32(mass), 0)) }
  for from, mass in problem.supply {
    edges.push(((start, from), u32(mass), 0))
    for to in 0..problem.demand.size {
      edges.push(((from, sources + to), u32(mass), u32(problem.cost(from, to))))
    }
  }

  network = Network.from_edges(end + 1, edges.map(edge => edge.0)) else panic("a node is missing")
  costs = edges.map(edge => edge.2)
  network.min_cost_flow(start, end, edges.map(edge => edge.1), costs, problem.required).cost(costs)
}

test "problems of any shape agree with a minimum cost flow" (seed: u64) {
  var rng = random.new(seed)
  supply = List.filled_by(1 + rng.below(25), _ => Mass(1 + rng.below(1 << rng.below(8))))
  demand = List.filled_by(1 + rng.below(25), _ => Mass(1 + rng.below(1 << rng.below(8))))
  rows = supply.map(_ => demand.map(_ => u64(rng.below(50))))
  most = min(supply.sum(), demand.sum())
  for required in [Int(most), rng.below(most)] {
    problem = Problem { supply, demand, required, costs: :by_table(rows) }
    expect solve(problem).distance == cost_of_cheapest_flow(problem)
  }
}

// The scan takes a row in blocks of 64, and a partial match adds a column.
test "rows that end at or near the end of a block agree with a minimum cost flow" {
  columns = each(63, 64, 65, 128, 129)
  var rng = random.new(columns)
  supply = List.filled_by(columns + 3, _ => Mass(1 + rng.below(4)))
  demand = List.filled_by(columns, _ => Mass(1 + rng.below(4)))
  rows = supply.map(_ => demand.map(_ => u64(rng.below(1000))))
  most = min(supply.sum(), demand.sum())
  for required in [Int(most), most / 2] {
    problem = Problem { supply, demand, required, costs: :by_table(rows) }
    expect solve(problem).distance == cost_of_cheapest_flow(problem)
  }
}

// Moves are only cheap up to a short length, so these start below a penalty, and may end in a
// chase.
test "long chains of cheap moves agree with a minimum cost flow" (seed: u64) {
  set_time_limit(120s)
  var rng = random.new(seed)
  (size, reach, shift) = (50 + rng.below(30), 1 + rng.below(3), rng.below(6))
  supply = List.filled_by(size, _ => Mass(1 + rng.below(1 << rng.below(3))))
  demand = supply.last_items(size - rng.below(2)).list()
  rows = List.filled_by(size, from => List.filled_by(demand.size, to => {
    gap = (to + shift - from).abs()
    u64(if gap <= reach { gap } else { 1000 })
  }))

  problem = Problem {
    supply,
    demand,
    required: demand.sum() - rng.below(2),
    costs: :by_table(rows),
  }

  expect solve(problem).distance == cost_of_cheapest_flow(problem)
}
