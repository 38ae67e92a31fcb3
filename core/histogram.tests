test "empty bins are left out, and the rest keep their order" {
  fruit = Histogram<Text>.of([("pear", 2), ("fig", 0), ("apple", 5)])
  expect fruit.bins == ["pear", "apple"] and fruit.masses == [2, 5] and fruit.total == 7
}

test "bins need no order and no hash" { expect Histogram<F64>.of([(0.5, 1), (0.25, 3)]).total == 4 }

test "a negative mass is refused, even if the total is positive" {
  expect Histogram<Int>.of([(0, 9), (1, 0), (2, -1)]) fails :negative_mass(2)
}

test "the total may be any Int, and no more" {
  expect Histogram<Int>.of([(0, Int.max_value() - 1), (1, 1)]).total == Int.max_value()
  expect Histogram<Int>.of([(0, Int.max_value()), (1, 1)]) fails :total_too_large
}
