// The first plan, which sends everything through the tree's root unless many moves pay a penalty.
//
// If they do, the work is mostly in fitting the mass into the other moves. From a poor start,
// pivots can take hundreds of thousands of small steps to do that. Serving the bins with the fewest
// choices first does it at once. It's only a start, so the distance doesn't depend on it.

part of simplex

fn starting_tree(padded: Padded) -> Tree {
  var tree = Tree.new(padded.supply, padded.demand)
  if penalty_of(padded.real) is some(penalty) { start_below(penalty, padded, edit tree) }
  tree
}

// Returns the cost from which moves count as penalized, if the costs have a step in them. The three
// fractions are rules of thumb. Changing one can change the time, and which of several equally good
// plans is returned.
fn penalty_of(problem: Problem) -> u64? {
  :by_table(rows) = problem.costs else return none
  highest = try rows.filter_map(row => row.max()).max()

  // A penalty may be added to an ordinary cost, so any within a quarter of the highest counts.
  penalty = highest - highest / 4

  // Costs that rise smoothly get there too, but they pass through the quarter below on the way. A
  // step leaves that empty, with every other cost under half of the highest.
  half = highest - highest / 2
  if rows.any(row => row.any(cost => half <= cost < penalty)) { return none }

  // If under an eighth of the moves pay it, the rest leave so much choice that it's easy to avoid.
  penalized = rows.sum(row => row.count(cost => cost >= penalty))
  if 8 * penalized >= rows.size * problem.demand.size { penalty } else { none }
}

// Fills a new tree's targets, as far as it can by moves that cost less than the penalty. A bin's
// *choices* are its moves of that kind to the bins that aren't finished yet.
fn start_below(penalty: u64, padded: Padded, edit tree: Tree) {
  Padded { supply, demand, .. } = padded
  var source_choices = List.filled(supply.size, 0), target_choices = List.filled(demand.size, 0)
  for from in 0..supply.size {
    for to in 0..demand.size {
      if padded.cost(from, to) < penalty {
        source_choices[from] += 1
        target_choices[to] += 1
      }
    }
  }

  var left = supply.map(mass => Int(mass))
  var waiting: List<Size> = List.filled_by(demand.size, to => to)
  while waiting.find_min_by(to => target_choices[to]) is some(at) {
    to = waiting.swap_remove(at)
    var sources = List<Size>()
    for from, mass in left {
      if mass > 0 and padded.cost(from, to) < penalty {
        sources.push(from)
        source_choices[from] -= 1
      }
    }

    sources.sort_by_int(from => source_choices[from])
    var room = Int(demand[to])
    for from in sources {
      // Both bins still hang from the root, so the pivot moves just this much.
      mass = min(room, left[from])
      tree.pivot(from, to, padded.score(from, to))
      (room, left[from]) = (room - mass, left[from] - mass)
      if left[from] == 0 {
        for other in waiting {
          if padded.cost(from, other) < penalty { target_choices[other] -= 1 }
        }
      }

      if room == 0 { break }
    }
  }
}
