import earthmover { Amount, Ground, Histogram, Move, from_counts, lower_bound, nearest, plan }
import ./costs { erratic_cost, signed_gap, squared_gap }
import ./model { SmallBin, SmallPiles, is_honest, least_work, topped_up, total, widened }

fn length_gap(from: Text, to: Text) -> Int { (from.size - to.size).abs() }

test "a count's position is its bin" {
  counts = from_counts([0, 4, 0, 1])
  expect counts.bins == [1, 3] and counts.masses == [4, 1]
  expect from_counts([0, 4, -1, -2]) fails :negative_mass(2)
}

test "a small shift costs less than a large one" {
  start = from_counts([5, 0, 0, 0])
  expect plan(start, from_counts([0, 5, 0, 0]), :custom(squared_gap)).distance == 5
  expect plan(start, from_counts([0, 0, 0, 5]), :custom(squared_gap)).distance == 45
}

test "moves name the caller's own bins" {
  from = Histogram<Text>.of([("fig", 1), ("kiwi", 0), ("banana", 2)])
  to = Histogram<Text>.of([("apricot", 1), ("pear", 2)])
  expect plan(from, to, :custom(length_gap)).moves == [
    Move { from: "fig", to: "pear", mass: 1, work: 1 },
    Move { from: "banana", to: "apricot", mass: 1, work: 1 },
    Move { from: "banana", to: "pear", mass: 1, work: 2 },
  ]
}

test "unequal totals are refused" {
  expect plan(from_counts([2]), from_counts([3]), :custom(squared_gap)) fails :unequal_totals(2, 3)
}

test "a negative cost is refused, unless one of its bins is empty" {
  expect plan(from_counts([1, 1]), from_counts([1, 1]), :custom(signed_gap)) fails :negative_cost(
    -1
  )
  expect plan(from_counts([2, 0]), from_counts([1, 1]), :custom(signed_gap)).distance == 1
}

test "a plan is honest and the cheapest, for any cost" (
  a: SmallPiles,
  b: SmallPiles,
  spare: SmallBin,
  salt: u8,
) {
  from = topped_up(widened(a), widened(b), spare)
  to = topped_up(widened(b), widened(a), spare)
  cost = erratic_cost(_, _, salt)
  found = plan(Histogram.of(from), Histogram.of(to), :custom(cost))
  expect is_honest(found, from, to, total(from), cost)
  expect found.distance == least_work(from, to, total(from), cost)
}

test "a light histogram is matched with the nearest part of a heavy one" {
  (light, heavy) = (from_counts([0, 0, 2]), from_counts([9, 0, 1, 9]))
  expect plan(light, heavy, :custom(squared_gap), :lighter).moves
    == [Move { from: 2, to: 2, mass: 1, work: 0 }, Move { from: 2, to: 3, mass: 1, work: 1 }]
  expect plan(heavy, light, :custom(squared_gap), :lighter).distance == 1
  expect plan(from_counts([]), heavy, :custom(squared_gap), :lighter).moves == []
}

test "an exact amount leaves the outliers behind, and moves no more even where that's free" {
  (from, to) = (from_counts([4, 0, 0, 1]), from_counts([4, 1]))
  expect plan(from, to, :custom(squared_gap), :exactly(4)).distance == 0
  expect plan(from, to, :custom(squared_gap), :exactly(3)).moves
    == [Move { from: 0, to: 0, mass: 3, work: 0 }]
}

test "an amount that's negative or isn't there is refused" {
  (from, to) = (from_counts([2]), from_counts([3]))
  expect plan(from, to, :custom(squared_gap), :exactly(3)) fails :amount_out_of_range(3, 2)
  expect plan(from, to, :custom(squared_gap), :exactly(-1)) fails :amount_out_of_range(-1, 2)
}

test "a bad amount is reported ahead of a negative cost" {
  (from, to) = (from_counts([0, 2]), from_counts([3]))
  expect plan(from, to, :custom(signed_gap)) fails :unequal_totals(2, 3)
  expect plan(from, to, :custom(signed_gap), :exactly(3)) fails :amount_out_of_range(3, 2)
}

test "a negative cost is refused even if nothing has to move" {
  expect plan(
    from_counts([0, 2]),
    from_counts([3]),
    :custom(signed_gap),
    :exactly(0),
  ) fails :negative_cost(-1)
}

test "a partial plan is honest and the cheapest, for every amount" (
  a: SmallPiles,
  b: SmallPiles,
  salt: u8,
) {
  (from, to) = (widened(a), widened(b))
  cost = erratic_cost(_, _, salt)
  for required in 0..=min(total(from), total(to)) {
    found = plan(Histogram.of(from), Histogram.of(to), :custom(cost), :exactly(required))
    expect is_honest(found, from, to, required, cost)
    expect found.distance == least_work(from, to, required, cost)
  }
}

fn handling_fee(from: Int, to: Int) -> Int { 3 + squared_gap(from, to) }

test "mass that stays in its bin is a move, and is charged what the ground says" {
  found = plan(from_counts([2, 1]), from_counts([2, 1]), :custom(handling_fee))
  expect found.distance == 9
  expect found.moves
    == [Move { from: 0, to: 0, mass: 2, work: 6 }, Move { from: 1, to: 1, mass: 1, work: 3 }]
}

fn even_position(bin: Int) -> Int {
  if bin % 2 != 0 { panic("the ground was asked about an empty bin") }
  bin
}

fn even_gap(from: Int, to: Int) -> Int { (even_position(from) - even_position(to)).abs() }

test "a ground is never asked about an empty bin" {
  (from, to) = (from_counts([2, 0, 1, 0]), from_counts([1, 0, 0, 0, 2, 0]))
  ground: Ground<Int> = each(:line(even_position), :circle(even_position, 24), :custom(even_gap))
  (amount, distance): (Amount, Int) = each((:all, 6), (:exactly(2), 2))
  expect plan(from, to, ground, amount).distance == distance
  expect lower_bound(from, to, ground, amount) <= distance
  expect nearest(from, [to], 1, ground, amount).neighbors[0].plan.distance == distance
}
