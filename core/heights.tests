// Sources at 0 and 4 on a road, and targets at 5 and 9.
fn road(required: Int) -> Problem {
  Problem { supply: [1, 2], demand: [2, 1], required, costs: :by_table([[5, 9], [1, 5]]) }
}

const downhill = Heights { from: [9, 5], to: [4, 0] }

test "heights are fair until some drop is above its cost" {
  expect downhill.check_fair(road(3), [])
  expect not Heights { from: [9, 6], to: [4, 0] }.check_fair(road(3), [])
  expect not Heights { from: [9], to: [4, 0] }.check_fair(road(3), [])
}

test "the bound is the drop from the lowest sources to the highest targets" {
  expect [0, 1, 2, 3].map(required => downhill.least_work(road(required))) == [0, 1, 2, 11]
}

test "heights that run uphill only give a bound of 0" {
  expect Heights { from: [0, 4], to: [5, 9] }.least_work(road(each(0..4))) == 0
}

test "a source that's below the targets doesn't cancel the drop from the others" {
  expect Heights { from: [5, -90], to: [0, 0] }.least_work(road(3)) == 5
}
