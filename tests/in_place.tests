import earthmover {
  Fraction, Ground, Histogram, Move, circle, from_counts, line, nearest, nearest_by_shape, plan,
  plan_by_shape,
}
import random
import ./costs { erratic_cost, gap, length, reach_cost, squared_gap, tolerance_cost, tenths }
import ./model {
  SmallPiles, has_relay, is_honest, mass_in_place, most_in_place, overlap, scaled_to, total,
  widened,
}

// Each move's source, target, mass and work.
fn rows<Bin: Owned + Copy>(moves: [Move<Bin>]) -> List<(Bin, Bin, Int, i128)> {
  moves.map(move => (move.from, move.to, Int(move.mass), move.work))
}

fn blocks_apart(a: (Int, Int), b: (Int, Int)) -> Int { gap(a.0, b.0) + gap(a.1, b.1) }

test "a shift along a line only carries one end to the other, in a plan or a search" {
  (from, to) = (from_counts([5, 5, 5, 0]), from_counts([0, 5, 5, 5]))
  found = plan(from, to, line())
  expect rows(found.moves) == [(0, 3, 5, 15), (1, 1, 5, 0), (2, 2, 5, 0)]

  neighbors = nearest(from, [from_counts([0, 0, 0, 15]), to], 1, line()).neighbors
  expect neighbors.map(neighbor => (neighbor.index, neighbor.plan)) == [(1, found)]
}

test "on a circle, mass that's whole laps from its target stays" {
  (from, to) = (Histogram<Int>.of([(23, 2), (0, 3)]), Histogram<Int>.of([(24, 2), (1, 3)]))
  expect rows(plan(from, to, circle(24)).moves) == [(23, 1, 2, 4), (0, 24, 2, 0), (0, 1, 1, 1)]
}

test "each listing of a repeated bin stays by its own move" {
  from = Histogram<Int>.of([(1, 1), (0, 3), (1, 2)])
  expect rows(plan(from, from_counts([0, 3, 3]), line()).moves)
    == [(1, 1, 1, 0), (0, 2, 3, 6), (1, 1, 2, 0)]
}

test "mass stays in a plan by shape" {
  found = plan_by_shape(from_counts([10, 10]), from_counts([0, 1, 2]), line())
  expect found.common_total == 6
  expect rows(found.moves) == [(0, 2, 3, 6), (1, 1, 2, 0), (1, 2, 1, 1)]
}

test "different bins with the same position are one place" {
  from = Histogram<Text>.of([("a", 2), ("ox", 2)])
  to = Histogram<Text>.of([("be", 2), ("cat", 2)])
  expect rows(plan(from, to, :line(length)).moves) == [("a", "cat", 2, 4), ("ox", "be", 2, 0)]
}

test "mass stays under a custom cost" {
  from = Histogram<(Int, Int)>.of([((0, 0), 1), ((0, 1), 1)])
  to = Histogram<(Int, Int)>.of([((0, 1), 1), ((1, 1), 1)])
  expect rows(plan(from, to, :custom(blocks_apart)).moves)
    == [((0, 0), (1, 1), 1, 2), ((0, 1), (0, 1), 1, 0)]
}

test "mass that stays counts toward a partial match" {
  (from, to) = (from_counts([4, 4, 0]), from_counts([0, 4, 9]))
  expect rows(plan(from, to, line(), :lighter).moves) == [(0, 2, 4, 8), (1, 1, 4, 0)]
  expect rows(plan(from, to, line(), :exactly(6)).moves) == [(0, 2, 2, 4), (1, 1, 4, 0)]
  expect rows(plan(from, to, line(), :exactly(3)).moves) == [(1, 1, 3, 0)]
}

test "mass doesn't stay if that would cost more" {
  found = plan(from_counts([1, 1, 0]), from_counts([0, 1, 1]), :custom(squared_gap))
  expect rows(found.moves) == [(0, 1, 1, 1), (1, 2, 1, 1)]
}

test "mass that moves within a tolerance stays in place" {
  (from, to) = (from_counts([1, 1, 1]), from_counts([0, 0, 5, 0, 0, 5]))
  found = plan_by_shape(from, to, :custom(tolerance_cost(_, _, 1)))
  expect found.distance == Fraction(1, 2) and found.common_total == 6
  expect mass_in_place(found.moves) == 3
}

test "a partial match only pays a penalty when it has to, and mass still stays" {
  (from, to) = (from_counts([2, 2]), from_counts([0, 1, 1, 0, 0, 2]))
  (required, distance) = each((2, 1), (3, 1001))
  found = plan(from, to, :custom(reach_cost(_, _, 1, 1000)), :exactly(required))
  expect found.distance == distance and mass_in_place(found.moves) == 1
}

fn free(_from: Int, _to: Int) -> Int { 0 }

test "if every move is free, all of the mass stays" {
  found = plan(from_counts([3, 4]), from_counts([0, 1, 6]), :custom(free))
  expect found.distance == 0 and mass_in_place(found.moves) == 7
}

fn gap_with_fee(from: Int, to: Int, fee: Int) -> Int {
  gap(from, to) + if gap(from, to) > 1 { fee } else { 0 }
}

test "one unit of work outweighs a long chain of mass that could stay" {
  ones = List.filled(200, 1)
  (fee, staying) = each((0, 199), (1, 0))
  found = plan(from_counts(ones), from_counts([0] + ones), :custom(gap_with_fee(_, _, fee)))
  expect found.distance == 200
  expect mass_in_place(found.moves) == staying
}

// Few costs make many ties, and many moves that are free.
fn coarse_cost(from: Int, to: Int, salt: u8) -> Int { erratic_cost(from, to, salt) % 3 }

test "no cheapest plan leaves more in place, for any cost and amount" (
  a: SmallPiles,
  b: SmallPiles,
  salt: u8,
) {
  (from, to) = (widened(a), widened(b))
  costs: List<fn(Int, Int) -> Int> = [coarse_cost(_, _, salt), gap, squared_gap]
  for cost in costs {
    for required in 0..=min(total(from), total(to)) {
      found = plan(Histogram.of(from), Histogram.of(to), :custom(cost), :exactly(required))
      expect is_honest(found, from, to, required, cost)
      expect mass_in_place(found.moves) == most_in_place(from, to, required, cost)
    }
  }
}

fn drawn_piles(edit rng: random.Rng) -> List<(Int, Int)> {
  List.filled_by(1 + rng.below(30), _ => (rng.below(21) - 10, 1 + rng.below(5)))
}

fn place_on(bin: Int, lap: Int?) -> Int {
  if lap is some(size) { bin.floor_mod(size) } else { bin }
}

test "on a line or a circle, what's in common stays and no place both sends and receives" (
  seed: u64,
) {
  var rng = random.new(seed)
  (from, to, lap) = (drawn_piles(edit rng), drawn_piles(edit rng), 1 + rng.below(24))
  (source, target) = (Histogram.of(from), Histogram.of(to))
  (ground, wraps_at): (Ground<Int>, Int?) = each((line(), none), (circle(lap), lap))
  place_of = place_on(_, wraps_at)

  most = min(total(from), total(to))
  for required in [most, rng.below(most)] {
    moves = plan(source, target, ground, :exactly(required)).moves
    expect mass_in_place(moves) == min(required, overlap(from, to, place_of))
    expect not has_relay(moves, place_of)
  }

  for tenths in [10, rng.below(10)] {
    found = nearest_by_shape(source, [target], 1, ground, Fraction(tenths, 10)).neighbors[0].plan
    common = found.common_total
    in_common = overlap(scaled_to(from, common), scaled_to(to, common), place_of)
    expect mass_in_place(found.moves) == min(common * tenths / 10, in_common)
    expect not has_relay(found.moves, place_of)
  }
}

test "the largest masses stay between the furthest bins" {
  (far, mass) = (Int.max_value(), Int.max_value() / 2)
  from = Histogram<Int>.of([(0, mass), (1, mass)])
  to = Histogram<Int>.of([(1, mass), (far, mass)])
  ground: Ground<Int> = each(line(), :custom(gap))
  carried = each(mass, mass - 1)
  expect rows(plan(from, to, ground, :exactly(mass + carried)).moves)
    == [(0, far, carried, i128(far) * carried), (1, 1, mass, 0)]
}
