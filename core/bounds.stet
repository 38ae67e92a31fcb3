// Cheap lower bounds on a distance. Each one comes from heights that are fair by construction, so
// they hold for any costs, even ones that aren't symmetric or break the triangle inequality.

import ./heights { Heights, is_lower_bound }
import ./problem { Problem }
import ./track { Track, is_on_track }

pub fn lower_bound(problem: Problem) -> i128 {
  claim result >= 0
  claim is_lower_bound(result, problem)

  if problem.required == 0 { return 0 }
  match problem.costs {
    :by_track(track) if problem.moves_everything() => track_bound(problem, track)
    :by_track(_) | :by_table(_) => general_bound(problem)
  }
}

// A line's landmark is at its far end, which gives the total mass times the distance between the
// two means. A circle has two, a quarter turn apart, since each is blind to a shift across itself.
fn track_bound(problem: Problem, track: Track) -> i128 {
  claim result >= 0
  claim if identical(problem.costs, :by_track(track)) { is_lower_bound(result, problem) }

  lap = track.circumference else return landmark_bound(problem, track, Int.min_value())
  max(landmark_bound(problem, track, 0), landmark_bound(problem, track, lap / 4))
}

// A unit has to travel at least as far as it gets closer to a landmark, or further from it.
fn landmark_bound(problem: Problem, track: Track, landmark: Int) -> i128 {
  require is_on_track(landmark, track.circumference)
  claim result >= 0
  claim if identical(problem.costs, :by_track(track)) { is_lower_bound(result, problem) }

  inward = Heights {
    from: track.from.map(position => i128(track.distance(landmark, position))),
    to: track.to.map(position => i128(track.distance(landmark, position))),
  }

  outward = Heights {
    from: inward.from.map(height => -height),
    to: inward.to.map(height => -height),
  }

  max(inward.least_work(problem), outward.least_work(problem))
}

// Takes the better of two guesses at the sources' heights. Level ones charge each unit for reaching
// the nearest bin, which suits histograms with different bins. If they share their bins, that's
// nothing, and it takes a slope to see that the mass has shifted.
fn general_bound(problem: Problem) -> i128 {
  claim result >= 0
  claim is_lower_bound(result, problem)

  level = List.filled(problem.supply.size, i128(0))
  landmark = target_ahead(problem)
  sloped = List.filled_by(problem.supply.size, from => i128(problem.cost(from, landmark)))
  max(
    fair_heights(problem, level).least_work(problem),
    fair_heights(problem, sloped).least_work(problem),
  )
}

// Sinks each target as far as the guess allows, and then raises each source as far as those allow.
fn fair_heights(problem: Problem, guess: [i128]) -> Heights {
  claim result.is_fair(problem)

  var targets = List.filled(problem.demand.size, i128.min_value())
  for from, height in guess {
    for to in 0..targets.size {
      targets[to] = max(targets[to], height - problem.cost(from, to))
    }
  }

  sources = List.filled_by(problem.supply.size, from => highest_fair(problem, from, targets))
  Heights { from: sources, to: targets }
}

fn highest_fair(problem: Problem, from: Size, target_heights: [i128]) -> i128 {
  claim every to, height in target_heights { result - height <= problem.unit_cost(from, to) }

  var highest = i128.max_value()
  for to, height in target_heights { highest = min(highest, height + problem.cost(from, to)) }
  highest
}

// Guesses which target the mass gets closest to by moving. It's only a guess, so floats will do.
fn target_ahead(problem: Problem) -> Size {
  // The costs between two targets aren't known, so each one's nearest source stands in for it.
  var surplus = problem.supply.map(mass => F64(mass))
  scale = F64(problem.supply.sum()) / F64(problem.demand.sum())
  for to, mass in problem.demand { surplus[nearest_source(problem, to)] -= scale * F64(mass) }

  var gains = List.filled(problem.demand.size, 0.0)
  for from, mass in surplus {
    for to in 0..gains.size { gains[to] += mass * F64(problem.cost(from, to)) }
  }

  gains.find_max_by(gain => gain) else panic("there's mass to move, so there's a target")
}

fn nearest_source(problem: Problem, to: Size) -> Size {
  var nearest: Size = 0, least = problem.cost(0, to)
  for from in 1..problem.supply.size {
    cost = problem.cost(from, to)
    if cost < least { (nearest, least) = (from, cost) }
  }

  nearest
}
