import ./plans { Plan }
import ./results { Neighbor, Ranking }

type Small = Int where 0 <= it <= 3

// Each candidate is a bound, and how far its distance is above that.
fn ranked(candidates: [(Small, Small)], count: Size) -> Ranking<Int> {
  bounds = candidates.map(candidate => i128(candidate.0))
  (neighbors, skipped) = rank(bounds, count, index => neighbor_of(candidates, index))
  Ranking { neighbors, skipped }
}

fn neighbor_of(candidates: [(Small, Small)], index: Size) -> Neighbor<Int> {
  (bound, excess) = candidates[index]
  Neighbor { index, plan: Plan<Int> { distance: Int(bound) + excess, moves: [] } }
}

test "a bound that ties with a neighbor is only skipped if its candidate comes later" {
  ranking = ranked([(2, 0), (0, 2), (2, 0)], 1)
  expect ranking.neighbors.map(neighbor => neighbor.index) == [0] and ranking.skipped == 1
}

test "any true bounds give the neighbors that sorting would" (
  candidates: List<(Small, Small)>,
  count: Small,
) {
  all = List
    .filled_by(candidates.size, index => index)
    .sorted_by(index => Int(candidates[index].0) + candidates[index].1)
  expect ranked(candidates, count).neighbors.map(neighbor => neighbor.index)
    == all.first_items(count)
}

test "a candidate that counts as skipped is never planned" (
  candidates: List<(Small, Small)>,
  count: Small,
) {
  var planned = List<Int>()
  (_, skipped) = rank(candidates.map(candidate => i128(candidate.0)), count, index => {
    planned.push(index)
    neighbor_of(candidates, index)
  })

  expect planned.size == Set.of(planned).size and skipped == candidates.size - planned.size
}
