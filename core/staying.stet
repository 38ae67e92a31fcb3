// Checks that a plan leaves as much in place as any that's as cheap.
//
// It's the argument of heights.stet, with scores in place of costs. A total score might not fit in
// an i128, so this checks that the bound is met exactly by each move and each bin.

import ./heights { Heights }
import ./histogram { Mass }
import ./problem { IndexMove, Problem, score }
import ./track { Stop }

// Heights that should be fair for the scores with this weight.
pub data TieBreak { weight: u32, heights: Heights }

// On a track, a place is a step up if it has more mass than room. The weight is 0, since not even a
// dearer plan could leave more in place.
pub fn TieBreak.on_track(problem: Problem, stops: [Stop]) -> TieBreak {
  var from = List.filled(problem.supply.size, i128(0))
  var to = List.filled(problem.demand.size, i128(0))
  for place in stops.chunks_by(stop => stop.position) {
    if place.sum(stop => problem.surplus_at(stop)) <= 0 { continue }
    for stop in place {
      if stop.is_source { from[stop.bin] = 1 } else { to[stop.bin] = 1 }
    }
  }

  TieBreak { weight: 0, heights: Heights { from, to } }
}

pub fn TieBreak.check(self, problem: Problem, stops: [Stop], moves: [IndexMove]) -> Bool {
  proved require problem.has_stops(stops), problem.allows(moves)

  if moves.all(move => problem.cost(move.from, move.to) == 0) { return true }
  if not @check_fair(problem, stops) { return false }

  Heights { from, to } = @heights
  depths = to.map(height => -height)
  moves.all(
    move => from[move.from] - to[move.to] == score(problem.cost(move.from, move.to), @weight)
  )
    and uses_lowest_first(moves, move => move.from, from, problem.supply)
    and uses_lowest_first(moves, move => move.to, depths, problem.demand)
}

fn TieBreak.check_fair(self, problem: Problem, stops: [Stop]) -> Bool {
  proved require problem.has_stops(stops)

  Heights { from, to } = @heights
  if from.size != problem.supply.size or to.size != problem.demand.size { return false }
  match problem.costs {
    :by_table(rows) => every source, row in rows {
      every target, cost in row { from[source] - to[target] <= score(cost, @weight) }
    }
    :by_track(track) => @weight == 0
      and from.all(height => height <= 1)
      and to.all(height => height >= 0)
      and track.check_drops(stops, from, to)
  }
}

// Whether the moves use all of each bin that's below the highest one that they use.
fn uses_lowest_first(
  moves: [IndexMove],
  bin_of: pure fn(IndexMove) -> Int,
  levels: [i128],
  masses: [Mass],
) -> Bool {
  var used = List.filled(masses.size, 0), highest = i128.min_value()
  for move in moves {
    used[bin_of(move)] += move.mass
    highest = max(highest, levels[bin_of(move)])
  }

  every bin, mass in masses { used[bin] == mass or levels[bin] >= highest }
}
