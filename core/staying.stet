// Checks that a plan leaves as much in place as any that's as cheap.
//
// It's the argument of heights.stet, with scores in place of costs. A total score might not fit in
// an i128, so this checks that the bound is met exactly by each move and each bin.

part exchange

import ./heights { Heights }
import ./histogram { Mass }
import ./problem { IndexMove, Problem, score, used_at }
import ./track { Stop }

// No plan that's as cheap leaves more in place. On a track, nor does one that costs more.
pub spec fn is_most_in_place(mass: Int, work: Int, problem: Problem) -> Bool {
  every moves: List<IndexMove> {
    if problem.allows(moves) and (problem.work(moves) <= work or problem.costs is :by_track(_)) {
      problem.mass_in_place(moves) <= mass
    }
  }
}

// Mass is never carried away from a place that other mass is carried to.
pub spec fn has_no_relay(moves: [IndexMove], problem: Problem) -> Bool {
  every arrival in moves {
    every departure in moves {
      problem.unit_cost(arrival.from, arrival.to) == 0
        or problem.unit_cost(departure.from, departure.to) == 0
        or problem.unit_cost(departure.from, arrival.to) > 0
    }
  }
}

// Heights that should be fair for the scores with this weight.
pub data TieBreak { weight: u32, heights: Heights }

// On a track, a place is a step up if it has more mass than room. The weight is 0, since not even a
// dearer plan could leave more in place.
pub fn TieBreak.on_track(problem: Problem, stops: [Stop]) -> TieBreak {
  var from = List.filled(problem.supply.size, i128(0))
  var to = List.filled(problem.demand.size, i128(0))
  for place in stops.chunks_by(stop => stop.position) {
    if place.sum(stop => problem.surplus_at(stop)) <= 0 { continue }
    for stop in place {
      if stop.is_source { from[stop.bin] = 1 } else { to[stop.bin] = 1 }
    }
  }

  TieBreak { weight: 0, heights: Heights { from, to } }
}

pub fn TieBreak.check(self, problem: Problem, stops: [Stop], moves: [IndexMove]) -> Bool {
  proved require problem.has_stops(stops), problem.allows(moves)
  claim if result {
    is_most_in_place(problem.mass_in_place(moves), problem.work(moves), problem)
  }

  claim if result and problem.costs is :by_track(_) { has_no_relay(moves, problem) }

  if moves.all(move => problem.cost(move.from, move.to) == 0) { return true }
  if not @check_fair(problem, stops) { return false }

  Heights { from, to } = @heights
  depths = to.map(height => -height)
  is_met = moves.all(
    move => from[move.from] - to[move.to] == score(problem.cost(move.from, move.to), @weight)
  )
    and uses_lowest_first(moves, move => move.from, from, problem.supply)
    and uses_lowest_first(moves, move => move.to, depths, problem.demand)

  prove every others: List<IndexMove> {
    if is_met and problem.allows(others) {
      @total_score(problem, moves) <= @total_score(problem, others)
    }
  } by {
    scores_add_up(self, problem, moves, depths)
    scores_add_up(self, problem, others, depths)
    lowest_is_least(moves, others, move => move.from, from, problem.supply)
    lowest_is_least(moves, others, move => move.to, depths, problem.demand)
  }

  is_met
}

spec fn TieBreak.unit_score(self, problem: Problem, from: Int, to: Int) -> Int {
  problem.unit_cost(from, to) * @weight + min(problem.unit_cost(from, to), 1)
}

spec fn TieBreak.total_score(self, problem: Problem, moves: [IndexMove]) -> Int {
  problem.work(moves) * @weight + moves.sum(move => move.mass) - problem.mass_in_place(moves)
}

spec fn TieBreak.is_fair(self, problem: Problem) -> Bool {
  @heights.from.size == problem.supply.size
    and @heights.to.size == problem.demand.size
    and every from in 0..problem.supply.size {
      every to in 0..problem.demand.size {
        @heights.from[from] - @heights.to[to] <= @unit_score(problem, from, to)
      }
    }
}

fn TieBreak.check_fair(self, problem: Problem, stops: [Stop]) -> Bool {
  proved require problem.has_stops(stops)
  claim if result { @is_fair(problem) }
  claim if result and problem.costs is :by_track(_) { @weight == 0 }

  Heights { from, to } = @heights
  if from.size != problem.supply.size or to.size != problem.demand.size { return false }
  match problem.costs {
    :by_table(rows) => every source, row in rows {
      every target, cost in row { from[source] - to[target] <= score(cost, @weight) }
    }
    :by_track(track) => @weight == 0
      and from.all(height => height <= 1)
      and to.all(height => height >= 0)
      and track.check_drops(stops, from, to)
  }
}

// Whether the moves use all of each bin that's below the highest one that they use.
fn uses_lowest_first(
  moves: [IndexMove],
  bin_of: pure fn(IndexMove) -> Int,
  levels: [i128],
  masses: [Mass],
) -> Bool {
  require levels.size == masses.size
  claim if result { is_lowest_first(moves, bin_of, levels, masses) }

  var used = List.filled(masses.size, 0), highest = i128.min_value()
  for at, move in moves {
    invariant every bin in 0..used.size { used[bin] == used_at(moves[..at], bin_of, bin) }
    invariant every done in moves[..at] {
      0 <= bin_of(done) < levels.size and levels[bin_of(done)] <= highest
    }

    used[bin_of(move)] += move.mass
    highest = max(highest, levels[bin_of(move)])
  }

  every bin, mass in masses { used[bin] == mass or levels[bin] >= highest }
}
