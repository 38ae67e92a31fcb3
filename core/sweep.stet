// The shortcut for moving all of the mass along a track, which takes a sort and a few passes.

import ./heights { Heights }
import ./problem { Move, Problem }
import ./track { Stop, Track }

// Returns the cheapest moves, and heights that show it.
pub fn propose(problem: Problem, track: Track) -> (List<Move<Size>>, Heights) {
  require problem.moves_everything()

  stops = track.stops()
  (match_in_order(problem, stops), heights_along(problem, stops))
}

// On a line, no unit gains by overtaking another. So the first unit goes to the first place, the
// second to the second, and so on.
fn match_in_order(problem: Problem, stops: [Stop]) -> List<Move<Size>> {
  targets = stops.filter(stop => not stop.is_source)
  var moves = List<Move<Size>>(), next = 0, filled = 0
  for stop in stops {
    if not stop.is_source { continue }
    var left: Int = problem.supply[stop.bin]
    while left > 0 {
      to = targets[next].bin
      mass = min(left, problem.demand[to] - filled)
      moves.push(Move { from: stop.bin, to, mass })
      left -= mass
      filled += mass
      if filled == problem.demand[to] { (next, filled) = (next + 1, 0) }
    }
  }

  moves
}

// The ground slopes down, as steeply as is fair, in whichever direction the mass is going.
fn heights_along(problem: Problem, stops: [Stop]) -> Heights {
  var heights = Heights {
    from: List.filled(problem.supply.size, i128(0)),
    to: List.filled(problem.demand.size, i128(0)),
  }

  var height: i128 = 0, flow = 0
  for at, stop in stops {
    if at > 0 {
      height -= flow.sign() * (i128(stop.position) - stops[at - 1].position)
    }

    if stop.is_source { heights.from[stop.bin] = height } else { heights.to[stop.bin] = height }
    flow += if stop.is_source { problem.supply[stop.bin] } else { -problem.demand[stop.bin] }
  }

  heights
}
