test "a count's position is its bin" {
  counts = from_counts([0, 4, 0, 1])
  expect counts.bins == [1, 3] and counts.masses == [4, 1]
}
