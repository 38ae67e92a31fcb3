// The shortcut for moving all of the mass along a track, which takes a sort and a few passes.

import ./heights { Heights }
import ./problem { IndexMove, Problem }
import ./track { Stop, Track }

// The stretch of track from one stop to the next, and the mass that goes forward along it.
type Leg { length: i128, flow: Int }

// Returns the cheapest moves that leave the most in place, and heights that show they're cheapest.
pub fn propose(problem: Problem, track: Track, sorted_stops: [Stop]) -> (List<IndexMove>, Heights) {
  require problem.moves_everything()

  var stops = copy sorted_stops
  if track.circumference is not none and not stops.is_empty() {
    // Once a circle is cut at a leg that no mass needs, it's a line. The cut is between two
    // places, unless there's only one.
    cut = median_leg(legs_of(problem, track, stops))
    stops = stops[cut + 1..] + stops[..cut + 1]
  }

  (moves_along(problem, stops), heights_along(problem, stops, legs_of(problem, track, stops)))
}

// The leg after each stop. The last leg carries nothing, and on a line it has no length either.
fn legs_of(problem: Problem, track: Track, stops: [Stop]) -> List<Leg> {
  var legs = List<Leg>(), flow = 0
  for at, stop in stops {
    flow += problem.surplus_at(stop)
    next = stops.get(at + 1) else stops[0]
    legs.push(Leg { length: length_between(track, stop, next), flow })
  }

  legs
}

fn length_between(track: Track, stop: Stop, next: Stop) -> i128 {
  ahead = i128(next.position) - stop.position
  if ahead >= 0 { ahead } else if track.circumference is some(lap) { ahead + lap } else { 0 }
}

// Cutting a circle at another leg subtracts that leg's flow from all of them. The work is then
// least for the median flow, where each leg counts by its length.
fn median_leg(legs: [Leg]) -> Size {
  var order = List.filled_by(legs.size, at => at)
  order.sort_by_int(at => legs[at].flow)

  total = legs.sum(leg => leg.length)
  var covered: i128 = 0
  for at in order {
    covered += legs[at].length
    if 2 * covered >= total { return at }
  }

  panic("the last leg brings the length up to its total")
}

// Each place fills its own targets first, and then has only mass to send or only room to fill. That
// changes no leg's flow, so it adds no work.
fn moves_along(problem: Problem, stops: [Stop]) -> List<IndexMove> {
  var surpluses = stops.map(stop => problem.surplus_at(stop)), moves = List<IndexMove>(), start = 0
  moves.reserve(stops.size)
  for place in stops.chunks_by(stop => stop.position) {
    match_in_order(place, edit surpluses[start..start + place.size], edit moves)
    start += place.size
  }

  match_in_order(stops, edit surpluses, edit moves)
  moves
}

// On a line, no unit gains by overtaking another. So the first unit goes to the first target with
// room, the second to the next, and so on until either side runs out.
fn match_in_order(stops: [Stop], edit surpluses: [Int], edit moves: List<IndexMove>) {
  var from = 0, to = 0
  while from < stops.size and to < stops.size {
    if surpluses[from] <= 0 {
      from += 1
    } else if surpluses[to] >= 0 {
      to += 1
    } else {
      mass = min(surpluses[from], -surpluses[to])
      moves.push(IndexMove { from: stops[from].bin, to: stops[to].bin, mass })
      surpluses[from] -= mass
      surpluses[to] += mass
    }
  }
}

// The ground slopes down, as steeply as is fair, in whichever direction the mass is going. A circle
// has to end at the height where it began, so the legs that carry nothing make up the difference.
fn heights_along(problem: Problem, stops: [Stop], legs: [Leg]) -> Heights {
  var from = List.filled(problem.supply.size, i128(0))
  var to = List.filled(problem.demand.size, i128(0))
  var height: i128 = 0, left_to_climb = legs.sum(leg => leg.flow.sign() * leg.length)
  for at, stop in stops {
    if stop.is_source { from[stop.bin] = height } else { to[stop.bin] = height }
    Leg { length, flow } = legs[at]
    if flow != 0 {
      height -= flow.sign() * length
    } else {
      climb = left_to_climb.clamp(-length, length)
      height += climb
      left_to_climb -= climb
    }
  }

  Heights { from, to }
}
