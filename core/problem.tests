fn two_by_two(required: Int) -> Problem {
  Problem { supply: [3, 2], demand: [1, 4], required, costs: :by_table([[0, 10], [5, 7]]) }
}

fn moves_of(rows: [(Size, Size, Mass)]) -> List<IndexMove> {
  rows.map(((from, to, mass)) => IndexMove { from, to, mass })
}

test "a plan costs each move's mass times its unit cost" {
  expect two_by_two(5).checked_work(moves_of([(0, 0, 1), (0, 1, 2), (1, 1, 2)])) == 34
  expect two_by_two(1).checked_work(moves_of([(1, 0, 1)])) == 5
  expect two_by_two(0).checked_work([]) == 0
}

test "a plan that moves too little or too much is refused" {
  expect two_by_two(each(1, 3)).checked_work(moves_of([(0, 1, 2)])) is none
}

test "a plan that overdraws or overfills a bin in two moves is refused" {
  expect two_by_two(3).checked_work(moves_of([(1, 0, 1), (1, 1, 2)])) is none
  expect two_by_two(2).checked_work(moves_of([(0, 0, 1), (1, 0, 1)])) is none
}

test "a plan that uses a missing bin is refused" {
  expect two_by_two(1).checked_work(moves_of([(2, 0, 1)])) is none
  expect two_by_two(1).checked_work(moves_of([(0, 2, 1)])) is none
}
