// Lower bounds on the work, by linear programming duality.
//
// Give each bin a height. The heights are *fair* if no move drops further than its unit cost, and
// then no plan can cost less than the total drop that it has to make. Any fair heights give a lower
// bound, and the best ones give the distance itself, which shows that a plan is the cheapest.

part duality

import ./histogram { Mass }
import ./problem { IndexMove, Problem }
import ./track { Stop }
import ./weights { weighted, weighted_use_is_limited }

// A height for each source, and one for each target.
pub data Heights { from: List<i128>, to: List<i128> }

pub spec fn Heights.is_fair(self, problem: Problem) -> Bool {
  @from.size == problem.supply.size
    and @to.size == problem.demand.size
    and every from in 0..@from.size {
      every to in 0..@to.size { @from[from] - @to[to] <= problem.unit_cost(from, to) }
    }
}

// No plan for the problem costs less than `work`.
pub spec fn is_lower_bound(work: Int, problem: Problem) -> Bool {
  every moves: List<IndexMove> {
    if problem.allows(moves) { work <= problem.work(moves) }
  }
}

pub fn Heights.check_fair(self, problem: Problem, stops: [Stop]) -> Bool {
  proved require problem.has_stops(stops)
  claim if result { @is_fair(problem) }

  if @from.size != problem.supply.size or @to.size != problem.demand.size { return false }
  match problem.costs {
    :by_table(rows) => every from, row in rows {
      every to, cost in row { @from[from] - @to[to] <= cost }
    }
    :by_track(track) => track.check_drops(stops, @from, @to)
  }
}

// The least total drop of any plan, which takes from the lowest sources and fills the highest
// targets.
pub fn Heights.least_work(self, problem: Problem) -> i128 {
  claim result >= 0
  claim if @is_fair(problem) { is_lower_bound(result, problem) }

  if problem.required == 0 { return 0 }
  depths = @to.map(height => -height)
  top = level_holding(problem.required, @from, problem.supply)
  bottom = -level_holding(problem.required, depths, problem.demand)
  drop = top - bottom
  if drop <= 0 { return 0 }

  // Every unit is charged the whole drop, less a discount if it starts below the top or ends above
  // the bottom. No discount has to exceed the drop, and that keeps each total within an i128.
  source_discounts = @from.map(height => (top - height).clamp(0, drop))
  target_discounts = @to.map(height => (height - bottom).clamp(0, drop))
  prove every moves: List<IndexMove> {
    if @is_fair(problem) and problem.allows(moves) {
      problem.required * drop
          - weighted(source_discounts, problem.supply)
          - weighted(target_discounts, problem.demand)
        <= problem.work(moves)
    }
  } by {
    weak_duality(problem, moves, drop, source_discounts, target_discounts)
  }

  rest = problem.required * drop - weighted_sum(source_discounts, problem.supply)
  max(max(rest, 0) - weighted_sum(target_discounts, problem.demand), 0)
}

// The lowest level that has `amount` of the mass at or below it.
fn level_holding(amount: Int, levels: [i128], masses: [Mass]) -> i128 {
  require levels.size == masses.size

  if amount == masses.sum() and levels.max() is some(highest) { return highest }

  var order = List.filled_by(levels.size, bin => bin), held = 0
  order.sort_by(bin => levels[bin])
  for bin in order {
    held += masses[bin]
    if held >= amount { return levels[bin] }
  }

  panic("a problem never requires more mass than either side has")
}

fn weighted_sum(values: [i128], masses: [Mass]) -> i128 {
  require values.size == masses.size
  claim result == weighted(values, masses)

  var total: i128 = 0
  for bin, mass in masses { total += values[bin] * mass }
  total
}
